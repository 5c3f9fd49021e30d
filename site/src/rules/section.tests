import ../helpers { square_banks }
import ./survey { RockDepth }

fn hillside(left: SideSlope, right: SideSlope, rock: RockDepth? = none) -> Station {
  Station { id: 1, distance: 0, ground: 100, left, right, rock }
}

test "a road at ground level on a 50% slope is cut on one side and filled on the other" {
  section = section_at(hillside(50, -50), square_banks, 0)
  expect section.left.edge_depth == 1000 and section.left.bank == :slope(2000)
  expect section.right.edge_depth == -1000 and section.right.bank == :slope(2000)
  expect (section.soil(), section.rock(), section.fill()) == (2000, 0, 2000)
}

test "rock is split from the soil above it" {
  // The whole cut is 12 m², and the rock is a cut of 1 m, which is 5 m².
  section = section_at(hillside(0, 0, rock: 1), square_banks, 2000)
  expect (section.soil(), section.rock(), section.fill()) == (7000, 5000, 0)
}

test "a bank that's parallel to the ground needs a wall, and only the bed is counted" {
  section = section_at(hillside(100, -100), square_banks, 0)
  expect section.left.bank == :wall(none) and section.right.bank == :wall(none)
  expect (section.soil(), section.fill()) == (2000, 2000)
}

test "a bank that's barely steeper than the ground meets it far away" {
  expect section_at(hillside(0, -99), square_banks, 0).right.bank == :slope(198_000)
}

test "steep ground needs no wall if the road is benched into it" {
  expect section_at(hillside(0, -120), square_banks, 2400).right.bank == :flush
  expect section_at(hillside(0, -120), square_banks, 2620).right.bank == :slope(100)
  expect section_at(hillside(0, -120), square_banks, 2399).right.bank == :wall(none)
}

test "a cut or a fill that runs exactly the limit is a bank, and a millimetre more is a wall" {
  (limited, sign) = (Design { ..square_banks, longest_bank: 2 }, each(1, -1))
  expect section_at(hillside(0, 0), limited, sign * 2000).left.bank == :slope(2000)
  walled = section_at(hillside(0, 0), limited, sign * 2001)
  expect walled.left.bank == :wall(2001) and walled.soil() + walled.fill() == 4 * 2001
}

test "a part of a millimetre doesn't take a bank over the limit" {
  // The bank gains 1.5 m on the ground in a metre, so these run 2,000.7 and 2,001.3 mm.
  limited = Design { ..square_banks, longest_bank: 2 }
  expect section_at(hillside(0, -50), limited, 4001).right.bank == :slope(2000)
  expect section_at(hillside(0, -50), limited, 4002).right.bank == :wall(2001)
}

test "no rock is counted beyond a wall, though the rock's own bank would be short enough" {
  section = section_at(hillside(0, 0, rock: 1), Design { ..square_banks, longest_bank: 2.9 }, 3000)
  expect (section.soil(), section.rock()) == (4000, 8000)
}

// Adds up thin upright strips between the ground and the finished road, in square metres.
fn strips(slope: SideSlope, rock: RockDepth?, design: Design, depth: F64) -> (F64, F64, F64) {
  edge = F64(design.width) / 2.0
  ground_slope = F64(slope) / 100.0
  is_cut = depth + ground_slope * edge > 0.0
  bank = if is_cut {
    F64(bank_slope(design.cut_angle))
  } else {
    -F64(bank_slope(design.fill_angle))
  }

  closing = (bank / 1000.0 - ground_slope) * bank.sign()
  run = if closing > 0.0001 { (depth + ground_slope * edge).abs() / closing } else { 0.0 }

  // A run is over the limit once it's a whole millimetre over.
  is_walled = design.longest_bank is some(longest) and run > F64(longest) + 0.001 - 1e-9
  reach = if is_walled { 0.0 } else { run }
  var soil = 0.0, stone = 0.0, fill = 0.0
  for (from, width) in [(0.0, edge / 1000.0), (edge, reach / 1000.0)] {
    for strip in 0..1000 {
      out = from + (F64(strip) + 0.5) * width
      gap = depth + ground_slope * out - max(out - edge, 0.0) * bank / 1000.0
      below_soil = rock.map(top => max(gap - F64(top), 0.0)) else 0.0
      soil += (max(gap, 0.0) - below_soil) * width
      stone += below_soil * width
      fill += max(-gap, 0.0) * width
    }
  }

  (soil, stone, fill)
}

type UsualDepth = Int where -6000 <= it <= 6000

test "areas agree with a sum of thin strips" (
  station: Station,
  any_design: Design,
  depth: UsualDepth,
) {
  // An even number of decimetres keeps the edge's height a whole number of millimetres.
  width = any_design.width.units / 2 * 2
  even = Design { ..any_design, width: survey.Tenths.units(width) }
  section = section_at(station, even, depth)
  left = strips(station.left, station.rock, even, F64(depth) / 1000.0)
  right = strips(station.right, station.rock, even, F64(depth) / 1000.0)
  tolerance = 0.003 + F64(section.soil() + section.rock() + section.fill()) / 1e8
  expect (F64(section.soil()) / 1000.0 - left.0 - right.0).abs() <= tolerance
  expect (F64(section.rock()) / 1000.0 - left.1 - right.1).abs() <= tolerance
  expect (F64(section.fill()) / 1000.0 - left.2 - right.2).abs() <= tolerance
}
