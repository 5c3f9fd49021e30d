import ../helpers { level, worked_design }

test "volumes add up to those of average end areas" {
  // The cuts are 5, 12 and 0 m², so the stretches are 85 and 180 m³.
  survey = Survey.of([level(0, 101), level(10, 102), level(40, 100)])
  soil = portions_of(survey, worked_design).map(it => it.volumes(worked_design, 100).soil)
  expect soil == [250, 2400, 0] and soil.sum() == 850 + 1800
}

test "an embankment needs more soil than its own volume" {
  survey = Survey.of([level(0, 99), level(20, 99)])
  volumes = portions_of(survey, worked_design)[0].volumes(worked_design, 100)
  expect volumes == Volumes { soil: 0, rock: 0, fill: 500, needed: 625 }
}

test "the grade runs from the first station, wherever that is" {
  survey = Survey.of([level(100, 50), level(130, 50)])
  depths = portions_of(survey, Design { grade: -7.5 }).map(portion => portion.depth(49))
  expect depths == [1000, 3250]
}

test "rock under soil is left out of the soil, and nothing is counted beyond a wall" {
  // The cut is 2 m deep at the centre, with rock 0.5 m down. On the left it ends at a wall, so it's
  // 6 m² with 5 m² of rock. On the right it's 6 m² with its bank, and 4.125 m² of that is rock.
  walled = Station { ..level(0, 102), left: 100, rock: 0.5 }
  portion = portions_of(Survey.of([walled, level(80, 100)]), worked_design)[0]
  expect portion.volumes(worked_design, 100)
    == Volumes { soil: 1150, rock: 3650, fill: 0, needed: 0 }
}
