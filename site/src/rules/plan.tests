import ./hauls { Route }
import ./survey { Ground, RockDepth, SideSlope, Station }

const square_banks = Design { width: 4, cut_angle: 45, fill_angle: 45, shrink: 20, truck: 10 }

fn level(distance: Distance, ground: Ground, rock: RockDepth? = none) -> Station {
  Station { id: distance.units, distance, ground, left: 0, right: 0, rock }
}

test "a cut with rock in it supplies a fill, and the rest goes to the tip" {
  // 70 m³ of soil lie on 50 m³ of rock, and 50 m³ of fill take 62.5 m³ of soil.
  plan = plan_at(Survey.of([level(0, 102, rock: 1), level(20, 99)]), square_banks, 100)
  expect (plan.soil(), plan.rock(), plan.fill(), plan.needed()) == (700, 500, 500, 625)
  expect plan.totals == [0, 700, 75]
  expect plan.jobs.map(job => (job.haul.route, job.haul.volume, job.loads)) == [
    (Route.along(0, 1), 625, 8),
    (Route.soil_to_tip(0), 75, 1),
    (Route.rock_to_tip(0), 500, 7),
  ]
}

data Reading { ground: Ground, left: SideSlope, right: SideSlope, rock: RockDepth? }

test "soil is never both tipped and brought in" (
  readings: [Reading; 6],
  design: Design,
  height: RoadHeight,
  is_balanced: Bool,
) {
  stations = List.filled_by(6, index => {
    Reading { ground, left, right, rock } = readings[index]
    Station { id: index, distance: Distance(index * index * 80), ground, left, right, rock }
  })

  survey = Survey.of(stations)
  plan = plan_at(survey, design, if is_balanced { best_height(survey, design) } else { height })
  tipped = plan.jobs.filter(job => job.haul.route is :soil_to_tip(_)).sum(job => job.haul.volume)
  brought = plan.jobs.filter(job => job.haul.route is :from_pit(_)).sum(job => job.haul.volume)
  expect (tipped, brought) == (max(plan.surplus(), 0), max(-plan.surplus(), 0))
}

test "of two cuts, the nearer one supplies the fill" {
  (middle, nearer) = each((Distance(20), 0), (Distance(80), 2))
  survey = Survey.of([level(0, 103), level(middle, 99.5), level(100, 103)])
  expect plan_at(survey, square_banks, 100).jobs[0].haul.route == :along(nearer, 1)
}

test "each side's wall comes and goes with the road's height" {
  // The ground is 2.4 m above the left edge and below the right one, when the road is at its level.
  steep = Station { ..level(20, 102), left: 120, right: -120 }
  survey = Survey.of([level(0, 100), steep])
  (height, left, right) = each(
    (RoadHeight(97.59), true, false),
    (RoadHeight(97.6), true, false),
    (RoadHeight(97.61), true, true),
    (RoadHeight(102.39), true, true),
    (RoadHeight(102.4), false, true),
  )
  plan = plan_at(survey, Design { ..square_banks, grade: 10 }, height)
  section = plan.sites[1].section
  expect (section.left.bank == :wall, section.right.bank == :wall) == (left, right)
  expect plan.walls() == if left and right { 2 } else { 1 }
}
