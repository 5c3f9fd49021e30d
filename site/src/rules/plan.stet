// Puts the rules together: everything that the page shows about a road at one height.
must only panic explicitly

import ./balance { balanced_height, is_sunk_no_further }
import ./design { Design }
import ./grades { Leg, are_true_legs, height_after, legs_of }
import ./hauls {
  Haul, Loads, brought_in, hauls_for, loads_for, pushed_across, rock_out, soil_in, soil_out, tipped,
}
import ./mass_curve { balance_line, moves_between, running_totals }
import ./section { Section }
import ./stretch_lemmas { rules_agree }
import ./stretch_specs { hides_no_wall, is_true_stretch }
import ./stretches { Edge, Stretch, stretch_between }
import ./surplus { surplus_at }
import ./survey { Distance, Gap, Hand, Hundredths, Survey, max_stations }
import ./textbook
import ./volumes { Portion, RoadHeight, Total, Volumes, portions_of }

// The work at one station.
pub data Site { portion: Portion, section: Section, volumes: Volumes }

spec fn Site.is_true(self, survey: Survey, at: Int, design: Design, height: RoadHeight) -> Bool {
  require 0 <= at < survey.stations.size

  station = survey.stations[at]
  centre = textbook.centre_depth(survey, at, design, height)
  @section.has_true_banks(station, design, centre)
    and @section.has_true_areas(station, design, centre)
    and @volumes.are_true(station, design, centre, textbook.length(survey, at))
}

fn Site.edge(self, hand: Hand) -> Edge {
  station = @portion.station
  Edge {
    distance: station.distance,
    depth: @section.side(hand).edge_depth,
    slope: station.slope(hand),
  }
}

// A wall that's left to its station is one that the station counts, as a bank that never lands.
// It names the sides itself, so that they can't be swapped on the way to an Edge.
spec fn Site.edges_agree(self, design: Design) -> Bool {
  @edge(:left).never_lands(design) == (@section.left.bank == :wall(none))
    and @edge(:right).never_lands(design) == (@section.right.bank == :wall(none))
}

// A wall that takes in no station, or the part of a station's wall that grows much higher beside
// it.
pub data WallWarning { hand: Hand, stretch: Stretch }

// A haul as it's listed, with the number that the drawings know it by.
pub data Job { key number: Int, haul: Haul, loads: Loads }

// `totals` is the running total of surplus soil at the ends of the sites, and `line` has the
// balance line's height beside each of those.
pub type Plan {
  pub readonly design: Design,
  pub readonly height: RoadHeight,
  pub readonly sites: List<Site>,
  pub readonly legs: List<Leg>,
  pub readonly totals: List<Total>,
  pub readonly line: List<Total>,
  pub readonly jobs: List<Job>,
  pub readonly wall_warnings: List<WallWarning>,
}
  // Every position that a view looks up is there, and no total can overflow.
  claim 2 <= @sites.size <= max_stations and @jobs.size <= 4 * max_stations
  claim @totals.size == @sites.size + 1 and @line.size == @totals.size
  claim every job in @jobs { job.haul.route.is_within(@sites.size) }
  claim every leg in @legs { leg.first < leg.last < @sites.size }

pub fn best_height(survey: Survey, design: Design) -> RoadHeight {
  claim never panics
  claim terminates

  spec portions = portions_of(survey, design)
  claim every other: RoadHeight {
    surplus_at(portions, design, result).abs() <= surplus_at(portions, design, other).abs()
  }

  // In bare rock every depth balances, so this is what keeps the road from being buried.
  claim is_sunk_no_further(portions, design, result)

  balanced_height(portions_of(survey, design), design)
}

pub fn plan_at(survey: Survey, design: Design, height: RoadHeight) -> Plan {
  // There's a plan for every road that the page accepts, at every height.
  claim never panics
  claim terminates

  spec listed = result.jobs.map(job => job.haul)
  claim result.design == design and result.height == height
  claim result.surplus() == surplus_at(portions_of(survey, design), design, height)

  claim result.sites.map(site => site.portion) == portions_of(survey, design)
  claim every site in result.sites { site.volumes == site.portion.volumes(design, height) }

  // The road has no step. Each section is within a millimetre of the starting height plus the rise
  // of each grade before it, and the height that's listed is the nearest centimetre to that.
  claim every at, site in result.sites {
    exact = height.units * 100 + textbook.rise(survey, at, design)
    (survey.stations[at].ground.units * 100 - site.section.depth * 10 - exact).abs() < 10
      and (result.height_at(at).units * 100 - exact).abs() <= 50
  }

  claim are_true_legs(result.legs, survey, design)

  // Each station's walls, stakes, areas and volumes follow from its own entries, at this height.
  claim every at, site in result.sites { site.is_true(survey, at, design, height) }

  claim every site in result.sites {
    site.section.left.keeps_to_limit(site.portion.station.left, design)
      and site.section.right.keeps_to_limit(site.portion.station.right, design)
  }

  // Every wall between stations is warned of, unless it's a station's own and grows by half a metre
  // at most. Nothing else is.
  claim are_true_wall_warnings(result.wall_warnings, result.sites, design)
  claim every site in result.sites { site.edges_agree(design) }

  // No wall that she isn't warned of is much higher than one that she's shown at a station.
  claim hide_no_walls(result.wall_warnings, result.sites, design)

  // The list of hauls builds every embankment from soil alone, and leaves nothing lying.
  claim every at, site in result.sites {
    pushed_across(site.volumes) + soil_out(listed, at) == site.volumes.soil
      and pushed_across(site.volumes) + soil_in(listed, at) == site.volumes.needed
      and rock_out(listed, at) == site.volumes.rock
  }

  // No soil is thrown away that an embankment lacks, and none is fetched that the digging supplies.
  claim tipped(listed) == max(result.surplus(), 0)
  claim brought_in(listed) == max(-result.surplus(), 0)

  // No haul is given too few trucks, or one that would go empty.
  claim every job in result.jobs {
    job.loads * design.truck.units * 100
      >= job.haul.loose(design)
      > (job.loads - 1) * design.truck.units * 100
  }

  // The running total is of usable soil alone.
  claim every at, total in result.totals {
    total == result.sites[..at].sum(it => it.volumes.soil - it.volumes.needed)
  }

  sites = sites_at(survey, design, height)
  prove every site in sites { site.edges_agree(design) } by {
    rules_agree(site.edge(:left), site.section.depth, design)
    rules_agree(site.edge(:right), site.section.depth, design)
  }

  totals = running_totals(sites.map(site => site.volumes.surplus()))
  line = balance_line(totals, gaps_of(survey))
  moves = moves_between(totals, line).sorted_by(move => (move.from, move.to))
  stations = sites.map(site => site.volumes)
  spec surplus = stations.sum(it => it.surplus())
  prove totals[sites.size] == surplus
  prove every at, it in stations { hauls.uses_enough(moves, at, it, surplus) }
  jobs = numbered(hauls_for(stations, moves), design)
  legs = legs_of(survey, design)
  wall_warnings = wall_warnings_for(sites, design)
  Plan { design, height, sites, legs, totals, line, jobs, wall_warnings }
}

fn sites_at(survey: Survey, design: Design, height: RoadHeight) -> List<Site> {
  claim result.map(site => site.portion) == portions_of(survey, design)
  claim every site in result { site.volumes == site.portion.volumes(design, height) }
  claim every at, site in result { site.is_true(survey, at, design, height) }

  portions_of(survey, design).map(portion => Site {
    portion,
    section: portion.section(design, height),
    volumes: portion.volumes(design, height),
  })
}

spec fn are_true_wall_warnings(warnings: [WallWarning], sites: [Site], design: Design) -> Bool {
  opaque

  are_all_there = every later in 1..sites.size {
    every hand: Hand {
      (before, after) = (sites[later - 1].edge(hand), sites[later].edge(hand))
      is_true_stretch(none, before, after, design) or any it in warnings {
        it.hand == hand and is_true_stretch(it.stretch, before, after, design)
      }
    }
  }

  are_all_there and every it in warnings {
    any later in 1..sites.size {
      is_true_stretch(
        it.stretch,
        sites[later - 1].edge(it.hand),
        sites[later].edge(it.hand),
        design,
      )
    }
  }
}

spec fn hide_no_walls(warnings: [WallWarning], sites: [Site], design: Design) -> Bool {
  opaque

  every later in 1..sites.size {
    every hand: Hand {
      (before, after) = (sites[later - 1].edge(hand), sites[later].edge(hand))
      hides_no_wall(none, before, after, design) or any it in warnings {
        it.hand == hand and hides_no_wall(it.stretch, before, after, design)
      }
    }
  }
}

fn wall_warnings_for(sites: [Site], design: Design) -> List<WallWarning> {
  proved require every later in 1..sites.size {
    sites[later - 1].portion.station.distance < sites[later].portion.station.distance
  }

  claim are_true_wall_warnings(result, sites, design)
  claim hide_no_walls(result, sites, design)

  var warnings = List<WallWarning>()
  for later in 1..sites.size {
    (before, after) = (sites[later - 1], sites[later])
    for hand in Hand.all {
      if stretch_between(before.edge(hand), after.edge(hand), design) is some(stretch) {
        warnings.push(WallWarning { hand, stretch })
      }
    }
  }

  warnings.sorted_by(it => (it.stretch.from.units, Int(it.hand)))
}

fn gaps_of(survey: Survey) -> List<Gap> {
  distances = survey.stations.map(station => station.distance.units)
  List.filled_by(distances.size - 1, index => distances[index + 1] - distances[index])
}

fn numbered(listed: [Haul], design: Design) -> List<Job> {
  claim result.map(job => job.haul) == listed
  claim every job in result { job.loads == loads_for(job.haul, design) }

  List.filled_by(listed.size, index => Job {
    number: index + 1,
    haul: listed[index],
    loads: loads_for(listed[index], design),
  })
}

pub fn Plan.surplus(self) -> Int { @sites.sum(site => site.volumes.surplus()) }

pub fn Plan.soil(self) -> Int { @sites.sum(site => site.volumes.soil) }

pub fn Plan.rock(self) -> Int { @sites.sum(site => site.volumes.rock) }

pub fn Plan.fill(self) -> Int { @sites.sum(site => site.volumes.fill) }

pub fn Plan.needed(self) -> Int { @sites.sum(site => site.volumes.needed) }

pub fn Plan.pushed(self) -> Int { @sites.sum(site => pushed_across(site.volumes)) }

pub fn Plan.loads(self) -> Int { @jobs.sum(job => job.loads) }

pub fn Plan.walls(self) -> Int {
  // The page counts no walls only if no station has one.
  claim (result == 0)
    == @sites.all(it => not it.section.left.has_wall() and not it.section.right.has_wall())

  @sites.count(site => site.section.left.has_wall())
    + @sites.count(site => site.section.right.has_wall())
}

// A bank that runs further than this many millimetres beyond the road's edge is pointed out.
pub const long_reach = 15_000

pub data LongBank { hand: Hand, distance: Distance, reach: Int }

// They're in order along the road, with left before right.
pub fn Plan.long_banks(self) -> List<LongBank> {
  var found = List<LongBank>()
  for site in @sites {
    for hand in Hand.all {
      if site.section.side(hand).bank is :slope(reach) and reach > long_reach {
        found.push(LongBank { hand, distance: site.portion.station.distance, reach })
      }
    }
  }

  found
}

pub fn Plan.distance_at(self, index: Size) -> Distance {
  require index < @sites.size

  @sites[index].portion.station.distance
}

// The road's height at a station, to the centimetre.
pub fn Plan.height_at(self, index: Size) -> Hundredths {
  require index < @sites.size

  height_after(@height, @sites[index].portion.level.rise)
}
