// Lists where every cubic metre goes, and how many truckloads that is.
must only panic explicitly

import ./design { Design }
import ./mass_curve { Move, received, sent }
import ./volumes { Volume, Volumes, max_volume }

// Stations are given by their positions in the survey. Rock has no route that ends on the road.
pub type Route =
  | along(from: Size, to: Size)
  | from_pit(to: Size)
  | soil_to_tip(from: Size)
  | rock_to_tip(from: Size)

pub spec fn Route.is_within(self, stations: Int) -> Bool {
  match self {
    :along(from, to) => from < stations and to < stations
    :from_pit(at) | :soil_to_tip(at) | :rock_to_tip(at) => at < stations
  }
}

// `volume` is measured in the ground. `level` places a haul along the road on the mass diagram.
pub data Haul { route: Route, volume: Volume, level: Int = 0 }

// A truck holds at least 0.5 m³, and soil or rock at most doubles when it's dug.
pub type Loads = Int where 0 <= it <= max_volume * 2 / 5

pub fn loads_for(haul: Haul, design: Design) -> Loads {
  // The trucks hold all of the haul once it has swelled, and one truck fewer wouldn't.
  claim result * design.truck.units * 100
    >= haul.loose(design)
    > (result - 1) * design.truck.units * 100
  claim (result > 0) == (haul.volume > 0)
  claim never panics

  swell = if haul.route is :rock_to_tip(_) {
    design.rock_swell else design.swell
  } else {
    design.swell
  }

  (haul.volume * (100 + swell)).ceil_div(design.truck.units * 100)
}

// What a haul comes to at its own material's swell, in thousandths of a cubic metre.
pub spec fn Haul.loose(self, design: Design) -> Int {
  match (@route, design.rock_swell) {
    (:rock_to_tip(_), some(swell)) => @volume * (100 + swell)
    else => @volume * (100 + design.swell)
  }
}

// The soil that's pushed across the road from a station's cut to its own fill. It needs no truck.
pub fn pushed_across(volumes: Volumes) -> Volume { min(volumes.soil, volumes.needed) }

// Follows the proposed moves as far as the soil allows, and then settles what's left with the tip
// and the borrow pit.
pub fn hauls_for(stations: [Volumes], proposed: [Move]) -> List<Haul> {
  proved require proposed.all(move => move.from < stations.size and move.to < stations.size)

  // Each station's soil is all accounted for, and each embankment gets just what it needs.
  claim every at, it in stations { pushed_across(it) + soil_out(result, at) == it.soil }
  claim every at, it in stations { pushed_across(it) + soil_in(result, at) == it.needed }

  // All of the rock goes to the tip.
  claim every at, it in stations { rock_out(result, at) == it.rock }
  claim every haul in result { haul.volume > 0 and haul.route.is_within(stations.size) }
  claim result.size <= proposed.size + 3 * stations.size

  // Given good moves, only the road's surplus is tipped, and only its shortfall is brought in.
  spec surplus = stations.sum(it => it.surplus())
  spec is_good = every at, it in stations { uses_enough(proposed, at, it, surplus) }
  claim if is_good {
    tipped(result) == max(surplus, 0) and brought_in(result) == max(-surplus, 0)
  }

  var ledger = Ledger(stations)
  ledger.carry_all(proposed)
  prove if is_good and surplus <= 0 { ledger.left.sum(it => it.soil) == 0 }
  prove if is_good and surplus >= 0 { ledger.left.sum(it => it.needed) == 0 }
  ledger.settle_all()
  ledger.hauls
}

// The moves ask no more of a station than it has over or lacks. They take all that it has over if
// the road has no soil to spare, and bring all that it lacks if the road has enough.
pub spec fn uses_enough(moves: [Move], at: Int, station: Volumes, road_surplus: Int) -> Bool {
  (over, lacking) = (max(station.surplus(), 0), max(-station.surplus(), 0))
  sent(moves, at) <= over
    and received(moves, at) <= lacking
    and (road_surplus > 0 or sent(moves, at) == over)
    and (road_surplus < 0 or received(moves, at) == lacking)
}

// What still has to leave a station, or come to it.
data Left { soil: Volume = 0, needed: Volume = 0, rock: Volume = 0 }

type Ledger { stations: List<Volumes>, left: List<Left>, hauls: List<Haul> = [] }
  claim @left.size == @stations.size
  claim every at, it in @stations {
    pushed_across(it) + soil_out(@hauls, at) + @left[at].soil == it.soil
  }
  claim every at, it in @stations {
    pushed_across(it) + soil_in(@hauls, at) + @left[at].needed == it.needed
  }
  claim every at, it in @stations { rock_out(@hauls, at) + @left[at].rock == it.rock }
  claim every haul in @hauls { haul.volume > 0 and haul.route.is_within(@stations.size) }
  claim tipped(@hauls) - brought_in(@hauls) + @left.sum(it => it.soil) - @left.sum(it => it.needed)
    == @stations.sum(it => it.surplus())

fn Ledger.new(stations: [Volumes]) -> Ledger {
  left = stations.map(it => Left {
    soil: it.soil - pushed_across(it),
    needed: it.needed - pushed_across(it),
    rock: it.rock,
  })

  Ledger { stations, left }
}

fn Ledger.carry_all(edit self, moves: [Move]) {
  proved require moves.all(move => move.from < @left.size and move.to < @left.size)
  claim @stations == old @stations and @hauls.size <= old @hauls.size + moves.size
  claim tipped(@hauls) == tipped(old @hauls) and brought_in(@hauls) == brought_in(old @hauls)

  // Moves that ask no more than there is are followed in full.
  spec before = old @left
  spec all_fit = every at, it in before {
    sent(moves, at) <= it.soil and received(moves, at) <= it.needed
  }

  claim if all_fit { has_followed(@left, before, moves) }

  for index, move in moves {
    invariant @stations == old @stations and @hauls.size <= old @hauls.size + index
    invariant tipped(@hauls) == tipped(old @hauls) and brought_in(@hauls) == brought_in(old @hauls)
    invariant if all_fit { has_followed(@left, before, moves[..index]) }

    prove sent(moves[..index + 1], move.from) <= sent(moves, move.from)
    prove received(moves[..index + 1], move.to) <= received(moves, move.to)
    @carry(move)
  }
}

spec fn has_followed(after: [Left], before: [Left], moves: [Move]) -> Bool {
  after.size == before.size and every at, it in before {
    after[at].soil == it.soil - sent(moves, at)
      and after[at].needed == it.needed - received(moves, at)
  }
}

fn Ledger.carry(edit self, move: Move) {
  require move.from < @left.size and move.to < @left.size

  volume = min(move.volume, min(@left[move.from].soil, @left[move.to].needed))
  if volume == 0 { return }
  @left[move.from].soil -= volume
  @left[move.to].needed -= volume
  @hauls.push(Haul { route: :along(move.from, move.to), volume, level: move.level })
}

fn Ledger.settle_all(edit self) {
  claim @stations == old @stations and @hauls.size <= old @hauls.size + 3 * @left.size
  claim every it in @left { it == Left {} }
  claim tipped(@hauls) == tipped(old @hauls) + (old @left).sum(it => it.soil)
  claim brought_in(@hauls) == brought_in(old @hauls) + (old @left).sum(it => it.needed)

  for at in 0..@left.size {
    invariant every done in 0..at { @left[done] == Left {} }

    // What leaves the ledger goes to the tip, or comes from the pit.
    invariant tipped(@hauls) + @left.sum(it => it.soil)
        == tipped(old @hauls) + (old @left).sum(it => it.soil)
      and brought_in(@hauls) + @left.sum(it => it.needed)
        == brought_in(old @hauls) + (old @left).sum(it => it.needed)

    @settle(at)
  }

  prove @left.sum(it => it.soil) == 0 and @left.sum(it => it.needed) == 0
}

fn Ledger.settle(edit self, at: Size) {
  require at < @left.size
  claim @stations == old @stations and @left == (old @left).with_item_at(at, Left {})
  claim @hauls.size <= old @hauls.size + 3
  claim tipped(@hauls) == tipped(old @hauls) + (old @left)[at].soil
  claim brought_in(@hauls) == brought_in(old @hauls) + (old @left)[at].needed

  left = replace(edit @left[at], Left {})
  if left.needed > 0 {
    @hauls.push(Haul { route: :from_pit(at), volume: left.needed })
  }

  if left.soil > 0 {
    @hauls.push(Haul { route: :soil_to_tip(at), volume: left.soil })
  }

  if left.rock > 0 {
    @hauls.push(Haul { route: :rock_to_tip(at), volume: left.rock })
  }
}

pub spec fn soil_out(hauls: [Haul], at: Int) -> Int {
  hauls.sum(haul => match haul.route {
    :along(from, _) | :soil_to_tip(from) if from == at => haul.volume
    else => 0
  })
}

pub spec fn soil_in(hauls: [Haul], at: Int) -> Int {
  hauls.sum(haul => match haul.route {
    :along(_, to) | :from_pit(to) if to == at => haul.volume
    else => 0
  })
}

pub spec fn rock_out(hauls: [Haul], at: Int) -> Int {
  hauls.sum(haul => match haul.route {
    :rock_to_tip(from) if from == at => haul.volume
    else => 0
  })
}

pub spec fn tipped(hauls: [Haul]) -> Int {
  hauls.sum(haul => if haul.route is :soil_to_tip(_) { haul.volume } else { 0 })
}

pub spec fn brought_in(hauls: [Haul]) -> Int {
  hauls.sum(haul => if haul.route is :from_pit(_) { haul.volume } else { 0 })
}
