// Lists where every cubic metre goes, and how many truckloads that is.
import ./design { Design }
import ./mass_curve { Move }
import ./volumes { Volume, Volumes }

// Stations are given by their positions in the survey. Rock has no route that ends on the road.
pub type Route =
  | along(from: Size, to: Size)
  | from_pit(to: Size)
  | soil_to_tip(from: Size)
  | rock_to_tip(from: Size)

// `volume` is measured in the ground. `level` places a haul along the road on the mass diagram.
pub data Haul { route: Route, volume: Volume, level: Int = 0 }

pub fn loads_for(volume: Volume, design: Design) -> Int {
  // The trucks hold all of the soil once it has swelled, and one truck fewer wouldn't.
  spec loose = volume * (100 + design.swell)
  claim result * design.truck.units * 100 >= loose > (result - 1) * design.truck.units * 100
  claim (result > 0) == (volume > 0)
  claim never panics

  (volume * (100 + design.swell)).ceil_div(design.truck.units * 100)
}

// The soil that's pushed across the road from a station's cut to its own fill. It needs no truck.
pub fn pushed_across(volumes: Volumes) -> Volume { min(volumes.soil, volumes.needed) }

// Follows the proposed moves as far as the soil allows, and then settles what's left with the tip
// and the borrow pit.
pub fn hauls_for(stations: [Volumes], proposed: [Move]) -> List<Haul> {
  // Each station's soil is all accounted for, and each embankment gets just what it needs.
  claim every at, it in stations { pushed_across(it) + soil_out(result, at) == it.soil }
  claim every at, it in stations { pushed_across(it) + soil_in(result, at) == it.needed }

  // All of the rock goes to the tip.
  claim every at, it in stations { rock_out(result, at) == it.rock }
  claim every haul in result { haul.volume > 0 }

  var ledger = Ledger(stations)
  for move in proposed {
    invariant ledger.stations == stations

    ledger.carry(move)
  }

  for at in 0..stations.size {
    invariant ledger.stations == stations
    invariant every done in 0..at { ledger.left[done] == Left {} }

    ledger.settle(at)
  }

  ledger.hauls
}

// What still has to leave a station, or come to it.
data Left { soil: Volume = 0, needed: Volume = 0, rock: Volume = 0 }

type Ledger { stations: List<Volumes>, left: List<Left>, hauls: List<Haul> = [] }
  claim @left.size == @stations.size
  claim every at, it in @stations {
    pushed_across(it) + soil_out(@hauls, at) + @left[at].soil == it.soil
  }
  claim every at, it in @stations {
    pushed_across(it) + soil_in(@hauls, at) + @left[at].needed == it.needed
  }
  claim every at, it in @stations { rock_out(@hauls, at) + @left[at].rock == it.rock }
  claim every haul in @hauls { haul.volume > 0 }

fn Ledger.new(stations: [Volumes]) -> Ledger {
  left = stations.map(it => Left {
    soil: it.soil - pushed_across(it),
    needed: it.needed - pushed_across(it),
    rock: it.rock,
  })

  Ledger { stations, left }
}

fn Ledger.carry(edit self, move: Move) {
  volume = min(move.volume, min(@left[move.from].soil, @left[move.to].needed))
  if volume == 0 { return }
  @left[move.from].soil -= volume
  @left[move.to].needed -= volume
  @hauls.push(Haul { route: :along(move.from, move.to), volume, level: move.level })
}

fn Ledger.settle(edit self, at: Size) {
  left = replace(edit @left[at], Left {})
  if left.needed > 0 {
    @hauls.push(Haul { route: :from_pit(at), volume: left.needed })
  }

  if left.soil > 0 {
    @hauls.push(Haul { route: :soil_to_tip(at), volume: left.soil })
  }

  if left.rock > 0 {
    @hauls.push(Haul { route: :rock_to_tip(at), volume: left.rock })
  }
}

pub spec fn soil_out(hauls: [Haul], at: Int) -> Int {
  hauls.sum(haul => match haul.route {
    :along(from, _) | :soil_to_tip(from) if from == at => haul.volume
    else => 0
  })
}

pub spec fn soil_in(hauls: [Haul], at: Int) -> Int {
  hauls.sum(haul => match haul.route {
    :along(_, to) | :from_pit(to) if to == at => haul.volume
    else => 0
  })
}

pub spec fn rock_out(hauls: [Haul], at: Int) -> Int {
  hauls.sum(haul => match haul.route {
    :rock_to_tip(from) if from == at => haul.volume
    else => 0
  })
}
