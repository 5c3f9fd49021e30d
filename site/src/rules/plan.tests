import random
import ../examples { Example }
import ../helpers {
  held_at_100, level, plan_of, ridge_road, steep_road, with_breaks, worked_design,
}
import ./design { BankLimit, Swell }
import ./hauls { Route }
import ./road { Road }
import ./section { Areas, Side }
import ./survey { Ground, Hundredths, RockDepth, SideSlope, Station, Tenths, max_stations }

test "a cut with rock in it supplies a fill, and the rest goes to the tip" {
  // 70 m³ of soil lie on 50 m³ of rock, and 50 m³ of fill take 62.5 m³ of soil.
  plan = plan_at(Survey.of([level(0, 102, rock: 1), level(20, 99)]), worked_design, 100)
  expect (plan.soil(), plan.rock(), plan.fill(), plan.needed()) == (700, 500, 500, 625)
  expect plan.totals == [0, 700, 75]
  expect plan.jobs.map(job => (job.haul.route, job.haul.volume, job.loads)) == [
    (Route.along(0, 1), 625, 8),
    (Route.soil_to_tip(0), 75, 1),
    (Route.rock_to_tip(0), 500, 7),
  ]
}

// All that's surveyed at a station, apart from its distance.
data Hillside { ground: Ground, left: SideSlope, right: SideSlope, rock: RockDepth? }

test "soil is never both tipped and brought in" (
  hillsides: [Hillside; 6],
  design: Design,
  height: RoadHeight,
  is_balanced: Bool,
) {
  stations = List.filled_by(6, index => {
    Hillside { ground, left, right, rock } = hillsides[index]
    Station { id: index, distance: Distance(index * index * 80), ground, left, right, rock }
  })

  held_height = if is_balanced { none } else { some(height) }
  plan = plan_of(Road { survey: Survey.of(stations), design, held_height })
  tipped = plan.jobs.filter(job => job.haul.route is :soil_to_tip(_)).sum(job => job.haul.volume)
  brought = plan.jobs.filter(job => job.haul.route is :from_pit(_)).sum(job => job.haul.volume)
  expect (tipped, brought) == (max(plan.surplus(), 0), max(-plan.surplus(), 0))
}

test "rock's swell changes nothing but the loads of rock" (seed: u32, rock_swell: Swell) {
  before = likely_plan(seed, 10)
  survey = Survey.of(before.sites.map(site => site.portion.station))
  design = Design { ..before.design, rock_swell }
  after = plan_at(survey, design, before.height)
  expect best_height(survey, design) == best_height(survey, before.design)
  expect after.sites == before.sites and after.jobs.size == before.jobs.size
  for index, job in after.jobs {
    was = before.jobs[index]
    expect job.haul == was.haul and (job.loads == was.loads or job.haul.route is :rock_to_tip(_))
  }
}

test "of two cuts, the nearer one supplies the fill" {
  (middle, nearer) = each((Distance(20), 0), (Distance(80), 2))
  survey = Survey.of([level(0, 103), level(middle, 99.5), level(100, 103)])
  expect plan_at(survey, worked_design, 100).jobs[0].haul.route == :along(nearer, 1)
}

test "each side's wall comes and goes with the road's height" {
  // The ground is 2.4 m above the left edge and below the right one, when the road is at its level.
  steep = Station { ..level(20, 102), left: 120, right: -120 }
  survey = Survey.of([level(0, 100), steep])
  (height, left, right) = each(
    (RoadHeight(97.59), true, false),
    (RoadHeight(97.6), true, false),
    (RoadHeight(97.61), true, true),
    (RoadHeight(102.39), true, true),
    (RoadHeight(102.4), false, true),
  )
  plan = plan_at(survey, Design { ..worked_design, grade: 10 }, height)
  section = plan.sites[1].section
  expect (section.left.has_wall(), section.right.has_wall()) == (left, right)
  expect plan.walls() == if left and right { 2 } else { 1 }
}

// Plans a road such as a technician might survey, at its balance or within half a metre of it. The
// stations are unevenly spaced, and the ground wanders a few metres above and below the grade.
fn likely_plan(seed: u32, count: Size) -> Plan {
  var chance = random.new(seed), stations = List<Station>(), along = 0, hump = 0
  design = Design { grade: Tenths.units(chance.below(201) - 100), shrink: chance.below(31) }
  for id in 0..count {
    hump = hump / 2 + chance.below(401) - 200
    slope = chance.below(161) - 80
    stations.push(Station {
      id,
      distance: Tenths.units(along),
      ground: Hundredths.units(40_000 + along * design.grade.units / 100 + hump),
      left: slope + chance.below(21) - 10,
      right: -slope,
      rock: if chance.below(4) == 0 { Hundredths.units(chance.below(200)) } else { none },
    })

    along += 1 + chance.below(min(20_000 / count, 500))
  }

  survey = Survey.of(stations) catch _ { panic("the stations are apart") }
  offset = if chance.below(2) == 0 { 0 } else { chance.below(101) - 50 }
  plan_at(survey, design, best_height(survey, design) + Hundredths.units(offset))
}

// Soil that could be sent from one station to another, and the cost of sending each part of it.
data Trip { from: Size, to: Size, volume: Int, cost: Int }

// Returns the least hauling that uses all the soil it can, by a method that has no balance line. It
// keeps taking the cheapest trip, where going against earlier trips saves what they cost.
fn least_hauling(plan: Plan) -> Int {
  gaps = List.filled_by(
    plan.sites.size - 1,
    at => (plan.distance_at(at + 1) - plan.distance_at(at)).units,
  )
  var spare = plan.sites.map(site => site.volumes.soil - site.volumes.needed)
  var crossing = List.filled(gaps.size, 0), hauling = 0
  while cheapest_trip(spare, gaps, crossing) is some(trip) {
    spare[trip.from] -= trip.volume
    spare[trip.to] += trip.volume
    hauling += trip.volume * trip.cost
    for gap in min(trip.from, trip.to)..max(trip.from, trip.to) {
      crossing[gap] += if trip.from < trip.to { trip.volume } else { -trip.volume }
    }
  }

  hauling
}

fn cheapest_trip(spare: [Int], gaps: [Int], crossing: [Int]) -> Trip? {
  var trips = List<Trip>()
  for from in 0..spare.size {
    for direction in [-1, 1] {
      var to: Int = from, volume = spare[from], cost = 0
      while volume > 0 and 0 <= to + direction < spare.size {
        gap = min(to, to + direction)
        against = -direction * crossing[gap]
        if against > 0 { volume = min(volume, against) }
        cost += if against > 0 { -gaps[gap] } else { gaps[gap] }
        to += direction
        if spare[to] < 0 {
          trips.push(Trip { from, to, volume: min(volume, -spare[to]), cost })
        }
      }
    }
  }

  trips.min_by(trip => trip.cost)
}

fn expect_best_hauls(plan: Plan) {
  var tipped = 0, brought = 0, hauling = 0
  for job in plan.jobs {
    volume = job.haul.volume
    match job.haul.route {
      :along(from, to) =>
        hauling += volume * (plan.distance_at(to) - plan.distance_at(from)).units.abs()
      :soil_to_tip(_) => tipped += volume
      :from_pit(_) => brought += volume
      :rock_to_tip(_) => {}
    }
  }

  expect (tipped, brought) == (max(plan.surplus(), 0), max(-plan.surplus(), 0))
  expect hauling == least_hauling(plan)
}

type LikelyCount = Int where 2 <= it <= 40

test "a likely road uses all the soil it can, and hauls it least" (seed: u32, count: LikelyCount) {
  expect_best_hauls(likely_plan(seed, count))
}

test "a road of 200 stations uses all the soil it can, and hauls it least" {
  plan = likely_plan(u32(each(0..4)), max_stations)
  expect plan.jobs.count(job => job.haul.route is :along(_, _)) > 100
  expect_best_hauls(plan)
}

// The mass diagram draws each haul as a band, and each step of the line as soil off or onto the
// site.
test "the bands and the line's step fill each station's part of the curve" (
  seed: u32,
  count: LikelyCount,
) {
  plan = likely_plan(seed, count)
  for at in 0..count {
    var spans = plan.jobs.filter_map(job => match job.haul.route {
      :along(from, to) if from == at or to == at =>
        some((job.haul.level, job.haul.level + job.haul.volume))
      else => none
    })

    (before, after) = (plan.line[at], plan.line[at + 1])
    if before != after { spans.push((min(before, after), max(before, after))) }
    var reached = min(plan.totals[at], plan.totals[at + 1])
    for (bottom, top) in spans.sorted() {
      expect bottom == reached
      reached = top
    }

    expect reached == max(plan.totals[at], plan.totals[at + 1])
  }
}

// Walks one side of a `steep_road`, and returns the runs of wall that meet no station, or that meet
// one and end over half a metre higher than they are there. All is in tenths of a metre. It looks
// just short of the middle of each tenth, which is what rounds the ends.
fn walls_walked_past(survey: Survey, slope_of: fn(Station) -> Int) -> List<(Int, Int, Int?)> {
  var found = List<(Int, Int, Int?)>()
  for later in 1..survey.stations.size {
    (from, to) = (survey.stations[later - 1], survey.stations[later])
    (start, end) = (from.distance.units, to.distance.units)
    side = Walk { grounds: (from.ground, to.ground), slopes: (slope_of(from), slope_of(to)) }
    whole = (end - start) * 1_000_000
    parts = [0] + List.filled_by(end - start, tenth => tenth * 1_000_000 + 499_999) + [whole]
    is_walled = parts.map(part => side.wall_at(part, whole) > 0)
    for first in 0..parts.size {
      if not is_walled[first] or (first > 0 and is_walled[first - 1]) { continue }
      length = is_walled[first..].find(false)
      match (first, length) {
        (0, none) => {}
        (0, some(run)) => if side.grown_from(0) is some(height) {
          found.push((start, start + run - 1, height))
        }
        (_, none) => if side.grown_from(1) is some(height) {
          found.push((start + first - 1, end, height))
        }
        (_, some(run)) => found.push((start + first - 1, start + first - 1 + run, none))
      }
    }
  }

  found
}

// One side of a `steep_road`, from a station to the next.
data Walk { grounds: (Ground, Ground), slopes: (Int, Int) }

// Returns the centimetres of wall, times `whole`. It's 0 where the bank lands.
fn Walk.wall_at(self, part: Int, whole: Int) -> Int {
  slope = @slopes.0 * (whole - part) + @slopes.1 * part
  ground = @grounds.0.units * (whole - part) + @grounds.1.units * part
  over_edge = ground - 10_000 * whole + 2 * slope
  is_walled =
    (over_edge > 0 and slope >= 100 * whole) or (over_edge < 0 and slope * 10 <= -675 * whole)
  if is_walled { over_edge.abs() } else { 0 }
}

// Follows the wall from the first station or the second, and returns its greatest height if that's
// over half a metre more. The slope changes by 0.5% at each step, so one is just where it eases.
fn Walk.grown_from(self, station: Int) -> Int? {
  whole = max(2 * (@slopes.1 - @slopes.0).abs(), 1)
  heights = List.filled_by(
    whole + 1,
    step => @wall_at(if station == 0 { step } else { whole - step }, whole),
  )
  greatest = try heights[..heights.find(0) else heights.size].max()
  if greatest > heights[0] + 50 * whole { (greatest + 5 * whole) / (10 * whole) } else { none }
}

test "the warnings are the walls that a walk along the road finds, in order" (seed: u32) {
  road = steep_road(seed, 12)
  left = walls_walked_past(road.survey, it => it.left).map(it => (it.0, "left", it.1, it.2))
  right = walls_walked_past(road.survey, it => it.right).map(it => (it.0, "right", it.1, it.2))
  warned = plan_of(road).wall_warnings.map(it => {
    Stretch { from, to, greatest_height } = it.stretch
    (from.units, it.hand.name, to.units, greatest_height.map(height => height.units))
  })

  // A walk steps over a wall that meets no station, if its ends round alike.
  expect warned.filter(it => it.0 != it.2 or it.3 is not none)
    == (left + right).sorted_by(it => (it.0, it.1))
}

test "no example has a warning of a wall" {
  for example in Example.all { expect plan_of(example.road()).wall_warnings.is_empty() }
}

test "breaks let a road follow its ridge, and one at the last station changes nothing" {
  plan = plan_of(each(ridge_road(), with_breaks(ridge_road(), [(60, -2), (100, 6), (140, -25)])))
  expect (plan.height, plan.soil(), plan.needed(), plan.loads()) == (99.99, 1948, 1924, 19)
  straight = plan_of(with_breaks(ridge_road(), []))
  expect (straight.height, straight.soil(), straight.loads()) == (97.78, 11_100, 175)
}

test "a wall between stations follows the breaks" {
  straight =
    held_at_100([(0, 98, 0, 0), (20, 103, 60, -100), (60, 97, 30, -60)], Design { grade: 10 })
  plan = plan_at(with_breaks(straight, [(20, -5)]).survey, straight.design, 98)
  expect (plan.loads(), plan.walls()) == (156, 0)
  expect plan.wall_warnings
    == [WallWarning { hand: :right, stretch: Stretch { from: 29.7, to: 52.5 } }]
  expect plan_at(straight.survey, straight.design, 98).wall_warnings
    == [WallWarning { hand: :right, stretch: Stretch { from: 23.3, to: 52.5 } }]
}

test "bending a level road and its ground alike changes no section, haul or wall" (seed: u32) {
  // At whole metres and whole percentages, every rise is in whole centimetres.
  road = steep_road(seed, 12)
  var chance = random.new(seed), flat = List<Station>(), bent = List<Station>()
  var metres = 0, grade = 0, rise = 0
  for at, surveyed in road.survey.stations {
    station = Station {
      ..surveyed,
      distance: Distance(metres),
      rock: if at % 3 == 0 { 1 } else { none },
    }

    is_break = at > 0 and chance.below(2) == 0
    if is_break { grade = chance.below(51) - 25 }
    flat.push(station)
    bent.push(Station {
      ..station,
      ground: station.ground + Hundredths.units(rise),
      new_grade: if is_break { Tenths(grade) } else { none },
    })

    run = 1 + chance.below(60)
    metres += run
    rise += run * grade
  }

  before = plan_of(Road { survey: Survey.of(flat), design: road.design })
  after = plan_of(Road { survey: Survey.of(bent), design: road.design })
  expect (after.height, after.jobs, after.wall_warnings)
    == (before.height, before.jobs, before.wall_warnings)
  expect after.sites.map(it => it.section) == before.sites.map(it => it.section)
}

test "a longest bank only turns longer banks into walls, and changes no warning" (
  seed: u32,
  longest_bank: BankLimit,
) {
  road = steep_road(seed, 12)
  before = plan_of(road)
  after = plan_at(road.survey, Design { ..road.design, longest_bank }, 100)
  expect after.wall_warnings == before.wall_warnings
  for at, site in after.sites {
    for hand in Hand.all {
      (side, was) = (site.section.side(hand), before.sites[at].section.side(hand))
      if was.bank is :slope(reach) and reach > longest_bank.units * 100 {
        expect side == Side { ..was, bank: :wall(reach), bank_areas: Areas {} }
      } else {
        expect side == was
      }
    }
  }
}
