// Turns cross-sections into volumes. Each station stands for the road halfway to its neighbours,
// which gives the same totals as the usual method of average end areas.
must only panic explicitly

import ./design { Design, Shrink }
import ./grades { Level, levels_of }
import ./section {
  CentreDepth, Section, areas_are_true, lower_digs_more, own_walls_agree, section_at, soil_and_fill,
}
import ./survey { Hundredths, Station, Survey, max_stations }
import ./textbook

// The road's height at the first station, in metres. The range has room to put any surveyed road
// wholly under its ground, or wholly above it.
pub type RoadHeight = Hundredths where min_height <= it <= max_height
pub const min_height: Hundredths = -1100
pub const max_height: Hundredths = 5600

// In tenths of a cubic metre. No entries that the survey and the design allow can exceed this.
pub type Volume = Int where 0 <= it <= max_volume
pub const max_volume = 6_000_000_000_000_000

// No road's running total can be further than this from zero.
pub const max_total = max_stations * max_volume
pub type Total = Int where -max_total <= it <= max_total

// `fill` is the embankment as it's built. The others are measured in the ground, before digging,
// and `needed` is the soil that makes that embankment once it has shrunk.
pub data Volumes { soil: Volume, rock: Volume, fill: Volume, needed: Volume }

// Rock is left out, since it can't be built with.
pub fn Volumes.surplus(self) -> Int { @soil - @needed }

// Each volume is the textbook's area times the length, so nothing is counted beyond a wall. The
// soil leaves out all of the rock, however deep that lies, to within 0.004 m² of rounding.
pub spec fn Volumes.are_true(
  self,
  station: Station,
  design: Design,
  centre: Int,
  length: Int,
) -> Bool {
  rock = textbook.rock_area(station, design, centre)
  soil = textbook.cut_area(station, design, centre) - rock
  @rock == textbook.volume(rock, length)
    and textbook.volume(soil - 4, length) <= @soil <= textbook.volume(soil + 4, length)
    and @fill == textbook.volume(textbook.fill_area(station, design, centre), length)
}

type Centimetres = Int where 0 <= it <= 200_000

// The part of the road that one station stands for.
pub data Portion { station: Station, from: Centimetres, to: Centimetres, level: Level }
  where from <= to

pub fn portions_of(survey: Survey, design: Design) -> List<Portion> {
  // The portions cover the road from end to end, with no gap and no overlap.
  claim result.size == survey.stations.size
  claim every index, portion in result { portion.station == survey.stations[index] }
  claim result[0].from == survey.first().distance.units * 10
  claim result[result.size - 1].to == survey.last().distance.units * 10
  claim every later in 1..result.size { result[later - 1].to == result[later].from }

  claim every at, portion in result { portion.to - portion.from == textbook.length(survey, at) }
  claim every at, portion in result { portion.level.rise == textbook.rise(survey, at, design) }
  claim every at, portion in result {
    every height: RoadHeight {
      portion.depth(height) == textbook.centre_depth(survey, at, design, height)
    }
  }

  levels = levels_of(survey, design)
  List.filled_by(survey.stations.size, index => portion_at(survey, levels[index], index))
}

fn portion_at(survey: Survey, level: Level, index: Size) -> Portion {
  require index < survey.stations.size

  station = survey.stations[index]
  before = survey.stations[max(index - 1, 0)]
  after = survey.stations[min(index + 1, survey.stations.size - 1)]
  Portion {
    station,
    from: (before.distance + station.distance).units * 5,
    to: (station.distance + after.distance).units * 5,
    level,
  }
}

pub fn Portion.depth(self, height: RoadHeight) -> CentreDepth {
  (@station.ground - height).units * 10 - @level.rise / 10
}

pub fn Portion.section(self, design: Design, height: RoadHeight) -> Section {
  claim result.has_true_areas(@station, design, @depth(height))

  proof areas_are_true(@station, design, @depth(height))
  section_at(@station, design, @depth(height))
}

pub fn Portion.volumes(self, design: Design, height: RoadHeight) -> Volumes {
  claim result.are_true(@station, design, @depth(height), @to - @from)

  // However deep the cut in bare rock, it supplies nothing to build with.
  claim if @station.rock == 0 { result.soil == 0 }

  // The soil that's asked for still fills the embankment once it has shrunk, and no less would.
  claim result.needed * (100 - design.shrink) >= result.fill * 100
  claim (result.needed - 1) * (100 - design.shrink) < result.fill * 100

  section = @section(design, height)
  spec soil = textbook.cut_area(@station, design, section.depth) - section.rock()
  proof textbook.volume_grows(soil - 4, section.soil(), @to - @from)
  proof textbook.volume_grows(section.soil(), soil + 4, @to - @from)

  fill = volume_of(section.fill(), @to - @from)
  Volumes {
    soil: volume_of(section.soil(), @to - @from),
    rock: volume_of(section.rock(), @to - @from),
    fill,
    needed: soil_for(fill, design.shrink),
  }
}

// The surplus at `height`, if the limit gave the walls that it gives at `walls_height`.
pub fn Portion.surplus_with(
  self,
  design: Design,
  height: RoadHeight,
  walls_height: RoadHeight,
) -> Int {
  claim result.abs() <= max_volume

  (soil, fill) = soil_and_fill(@station, design, @depth(height), @depth(walls_height))
  volume_of(soil, @to - @from) - soil_for(volume_of(fill, @to - @from), design.shrink)
}

type SectionArea = Int where 0 <= it <= 132_000_000_000_000
type SectionVolume = Int where 0 <= it <= 2_640_000_000_000_000

fn volume_of(area: SectionArea, length: Centimetres) -> SectionVolume {
  claim result == textbook.volume(area, length)

  Int((i128(area) * length + 5000) / 10_000)
}

fn soil_for(fill: SectionVolume, shrink: Shrink) -> Volume {
  // Once it's compacted the soil is enough, and a tenth less wouldn't be.
  claim result * (100 - shrink) >= fill * 100 > (result - 1) * (100 - shrink)

  (fill * 100).ceil_div(100 - shrink)
}

// With a height's own walls, or with no limit, that's the surplus of its volumes.
pub proof fn own_walls_give_surplus(
  portion: Portion,
  design: Design,
  height: RoadHeight,
  walls_height: RoadHeight,
) {
  require walls_height == height or design.longest_bank is none
  claim portion.surplus_with(design, height, walls_height)
    == portion.volumes(design, height).surplus()

  own_walls_agree(portion.station, design, portion.depth(height), portion.depth(walls_height))
}

// Raising the road never adds to a portion's surplus, and nor does taking a lower road's walls.
pub proof fn higher_has_less(
  portion: Portion,
  design: Design,
  low: RoadHeight,
  high: RoadHeight,
  low_walls: RoadHeight,
  high_walls: RoadHeight,
) {
  require low <= high and low_walls <= high_walls
  claim portion.surplus_with(design, high, low_walls)
    <= portion.surplus_with(design, low, high_walls)

  (shallow, deep) = (portion.depth(high), portion.depth(low))
  (shallow_walls, deep_walls) = (portion.depth(high_walls), portion.depth(low_walls))
  lower_digs_more(portion.station, design, shallow, deep, shallow_walls, deep_walls)
  lower = soil_and_fill(portion.station, design, deep, shallow_walls)
  higher = soil_and_fill(portion.station, design, shallow, deep_walls)
  length = portion.to - portion.from
  more_area_needs_more(higher.0, lower.0, length, design.shrink)
  more_area_needs_more(lower.1, higher.1, length, design.shrink)
}

proof fn more_area_needs_more(
  less: SectionArea,
  more: SectionArea,
  length: Centimetres,
  shrink: Shrink,
) {
  require less <= more
  claim volume_of(less, length) <= volume_of(more, length)
  claim soil_for(volume_of(less, length), shrink) <= soil_for(volume_of(more, length), shrink)
}
