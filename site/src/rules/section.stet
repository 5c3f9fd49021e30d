// The road's cross-section at one station. Lengths are in millimetres.
must only panic explicitly

import ./design { Design, bank_slope }
import ./layer {
  Area, Depth, Shape, Thickness, deeper_is_larger, layers_add_up, matches_textbook, whole_ground,
}
import ./survey { Hand, SideSlope, Station }
import ./textbook

// How far the ground at the centre line is above the road.
pub type CentreDepth = Int where -7_000_000 <= it <= 7_000_000

// What's dug is split into `soil`, which can be built with, and `rock`, which can't.
pub data Areas { soil: Area = 0, rock: Area = 0, fill: Area = 0 }

// What joins the road's edge to the hillside. A slope meets the ground `reach` beyond the edge. A
// wall has the reach of the bank that it stands in for, or none if that would never land.
pub type Bank = flush | slope(reach: Int) | wall(reach: Int?)

// One side of the centre line. `edge_depth` is how far the ground is above the road's edge.
pub data Side { edge_depth: Depth, bank: Bank, bed_areas: Areas, bank_areas: Areas }

pub fn Side.has_wall(self) -> Bool { @bank is :wall(_) }

pub data Section { depth: CentreDepth, left: Side, right: Side }

pub fn Section.side(self, hand: Hand) -> Side {
  if hand == :left { @left } else { @right }
}

pub fn section_at(station: Station, design: Design, depth: CentreDepth) -> Section {
  claim result.has_true_banks(station, design, depth)

  Section {
    depth,
    left: side_at(station.left, soil_thickness(station), design, depth),
    right: side_at(station.right, soil_thickness(station), design, depth),
  }
}

pub spec fn Section.has_true_banks(self, station: Station, design: Design, centre: Int) -> Bool {
  @depth == centre
    and @left.has_true_bank(centre, station.left, design)
    and @right.has_true_bank(centre, station.right, design)
}

// A wall is flagged just when the bank would never land or would run too far, and nothing is
// counted beyond it. Every reach is within a millimetre of where its bank lands.
spec fn Side.has_true_bank(self, centre: Int, slope: Int, design: Design) -> Bool {
  edge = textbook.edge_depth(centre, slope, design)
  @edge_depth == edge
    and @has_wall() == textbook.has_wall(centre, slope, design)
    and (@bank == :wall(none)) == textbook.never_lands(centre, slope, design)
    and @keeps_to_limit(slope, design)
    and (not @has_wall() or @bank_areas == Areas {})
    and match @bank {
      :wall(none) => true
      :flush => edge == 0
      :slope(reach) | :wall(some(reach)) => textbook.has_landed(reach + 1, edge, slope, design)
        and not textbook.has_landed(reach - 1, edge, slope, design)
    }
}

// No bank runs further than the limit, and none that lands within it is given a wall. With no
// limit, the only walls are those whose banks would never land.
pub spec fn Side.keeps_to_limit(self, slope: Int, design: Design) -> Bool {
  longest = design.longest_bank else return @bank is not :wall(some(_))
  limit = longest.units * 100
  match @bank {
    :flush => true
    :slope(reach) => reach <= limit and textbook.has_landed(limit + 1, @edge_depth, slope, design)
    :wall(reach) => (reach is none or reach is some(run) and run > limit)
      and not textbook.has_landed(limit, @edge_depth, slope, design)
  }
}

// The soil is what's left of the cut without its rock, to within the rounding of four parts.
pub spec fn Section.has_true_areas(self, station: Station, design: Design, centre: Int) -> Bool {
  rock = textbook.rock_area(station, design, centre)
  @rock() == rock
    and (@soil() - (textbook.cut_area(station, design, centre) - rock)).abs() <= 4
    and @fill() == textbook.fill_area(station, design, centre)
}

pub fn Section.soil(self) -> Int { @total(areas => areas.soil) }

pub fn Section.rock(self) -> Int { @total(areas => areas.rock) }

pub fn Section.fill(self) -> Int { @total(areas => areas.fill) }

fn Section.total(self, part: fn(Areas) -> Area) -> Int {
  part(@left.bed_areas) + part(@left.bank_areas) + part(@right.bed_areas) + part(@right.bank_areas)
}

pub fn half_width(design: Design) -> Int { design.width.units * 50 }

fn soil_thickness(station: Station) -> SoilThickness? {
  station.rock.map(depth => depth.units * 10)
}

type SoilThickness = Int where 0 <= it <= 30_000

fn side_at(slope: SideSlope, soil: SoilThickness?, design: Design, depth: CentreDepth) -> Side {
  claim result.has_true_bank(depth, slope, design)

  // Bare rock yields no soil, and ground without rock yields no rock.
  claim if soil == 0 { result.bed_areas.soil == 0 and result.bank_areas.soil == 0 }
  claim if soil is none { result.bed_areas.rock == 0 and result.bank_areas.rock == 0 }

  (cut, fill) = shapes(slope, design)
  edge_depth = depth + cut.rise
  closing = if edge_depth > 0 { cut.closing } else { fill.closing }
  proof lands_if_closing(depth, slope, design, closing)
  bank = bank_from(edge_depth, closing, design)
  Side {
    edge_depth,
    bank,
    bed_areas: Areas {
      soil: cut.bed_area(depth, soil else whole_ground),
      rock: soil.map(thickness => cut.bed_area(depth - thickness, whole_ground)) else 0,
      fill: fill.bed_area(-depth, whole_ground),
    },
    bank_areas: if bank is :wall(_) {
      Areas {}
    } else {
      Areas {
        soil: cut.bank_area(depth, soil else whole_ground),
        rock: soil.map(thickness => cut.bank_area(depth - thickness, whole_ground)) else 0,
        fill: fill.bank_area(-depth, whole_ground),
      }
    },
  }
}

// Returns the shape of a cut on this side, and the upside-down shape of a fill.
fn shapes(slope: SideSlope, design: Design) -> (Shape, Shape) {
  width = half_width(design)
  rise = width * slope / 100
  cut = Shape { width, rise, closing: bank_slope(design.cut_angle) - slope * 10 }
  fill = Shape { width, rise: -rise, closing: bank_slope(design.fill_angle) + slope * 10 }
  (cut, fill)
}

fn bank_from(edge_depth: Depth, closing: Int, design: Design) -> Bank {
  if edge_depth == 0 { return :flush }
  if closing <= 0 { return :wall(none) }
  height = edge_depth.abs()
  reach = reach_of(height, closing)
  if is_too_long(height, closing, design) { :wall(reach) } else { :slope(reach) }
}

// How far a bank runs to make up `height`, if it's `closing` steeper than the ground.
fn reach_of(height: Depth, closing: Int) -> Int {
  require closing > 0

  height * 1000 / closing
}

// Whether such a bank would land, but further out than the Longest bank allows.
fn is_too_long(height: Depth, closing: Int, design: Design) -> Bool {
  longest = design.longest_bank else return false
  closing > 0 and reach_of(height, closing) > longest.units * 100
}

// Returns the soil and the fill at `depth`, if the limit gave the walls that it gives at
// `walls_depth`. The search for the balance uses it to bound what lies between two depths.
pub fn soil_and_fill(
  station: Station,
  design: Design,
  depth: CentreDepth,
  walls_depth: CentreDepth,
) -> (Int, Int) {
  soil = soil_thickness(station) else whole_ground
  (left, right) = (shapes(station.left, design), shapes(station.right, design))
  (
    counted_area(left.0, design, depth, walls_depth, soil)
      + counted_area(right.0, design, depth, walls_depth, soil),
    counted_area(left.1, design, -depth, -walls_depth, whole_ground)
      + counted_area(right.1, design, -depth, -walls_depth, whole_ground),
  )
}

fn counted_area(
  shape: Shape,
  design: Design,
  centre: CentreDepth,
  walls_depth: CentreDepth,
  thickness: Thickness,
) -> Int {
  bed = shape.bed_area(centre, thickness)
  if is_too_long(walls_depth + shape.rise, shape.closing, design) { return bed }
  bed + shape.bank_area(centre, thickness)
}

// A bank that gains on the ground at all lands within a thousand times its height.
proof fn lands_if_closing(centre: Int, slope: SideSlope, design: Design, closing: Int) {
  spec edge = textbook.edge_depth(centre, slope, design)

  require edge.abs() <= layer.max_depth
  require closing
    == if edge > 0 { shapes(slope, design).0.closing } else { shapes(slope, design).1.closing }

  claim textbook.never_lands(centre, slope, design) == (edge != 0 and closing <= 0)

  if edge == 0 or closing > 0 {
    prove textbook.has_landed(edge.abs() * 1000, edge, slope, design)
  }
}

pub proof fn areas_are_true(station: Station, design: Design, depth: CentreDepth) {
  claim section_at(station, design, depth).has_true_areas(station, design, depth)

  rock_comes_out_of_soil(station, design, depth)
  half_is_true(station.left, design, depth, 0)
  half_is_true(station.right, design, depth, 0)
  if soil_thickness(station) is some(soil) {
    half_is_true(station.left, design, depth, soil)
    half_is_true(station.right, design, depth, soil)
  }
}

proof fn half_is_true(slope: SideSlope, design: Design, centre: CentreDepth, cover: SoilThickness) {
  spec cut = shapes(slope, design).0
  spec fill = shapes(slope, design).1
  spec has_wall = textbook.has_wall(centre, slope, design)
  spec cut_bank = if has_wall { 0 } else { cut.bank_area(centre - cover, whole_ground) }
  spec fill_bank = if has_wall { 0 } else { fill.bank_area(-centre, whole_ground) }
  claim cut.bed_area(centre - cover, whole_ground) + cut_bank
    == textbook.half_cut(centre, cover, slope, design)
  claim fill.bed_area(-centre, whole_ground) + fill_bank
    == textbook.half_fill(centre, slope, design)

  matches_textbook(cut, centre - cover)
  matches_textbook(fill, -centre)
}

// A side with a wall counts its bed alone, and the banks' angles and limit make no difference to
// that. This is exact, whereas `has_true_areas` allows the soil some rounding.
pub proof fn walls_add_nothing(
  station: Station,
  design: Design,
  other: Design,
  depth: CentreDepth,
  hand: Hand,
) {
  require other.width == design.width

  spec section = section_at(station, design, depth)
  spec bed = section_at(station, other, depth).side(hand).bed_areas
  spec across = section.side(hand.other())

  require section.side(hand).has_wall()

  claim section.soil() == bed.soil + across.bed_areas.soil + across.bank_areas.soil
  claim section.rock() == bed.rock + across.bed_areas.rock + across.bank_areas.rock
  claim section.fill() == bed.fill + across.bed_areas.fill + across.bank_areas.fill
}

// With a depth's own walls, or with no limit, the soil and the fill are those of its section.
pub proof fn own_walls_agree(
  station: Station,
  design: Design,
  depth: CentreDepth,
  walls_depth: CentreDepth,
) {
  require walls_depth == depth or design.longest_bank is none

  spec section = section_at(station, design, depth)
  claim soil_and_fill(station, design, depth, walls_depth) == (section.soil(), section.fill())

  half_agrees(station.left, soil_thickness(station), design, depth, walls_depth)
  half_agrees(station.right, soil_thickness(station), design, depth, walls_depth)
}

proof fn half_agrees(
  slope: SideSlope,
  soil: SoilThickness?,
  design: Design,
  depth: CentreDepth,
  walls_depth: CentreDepth,
) {
  require walls_depth == depth or design.longest_bank is none

  spec side = side_at(slope, soil, design, depth)
  claim counted_area(shapes(slope, design).0, design, depth, walls_depth, soil else whole_ground)
    == side.bed_areas.soil + side.bank_areas.soil
  claim counted_area(shapes(slope, design).1, design, -depth, -walls_depth, whole_ground)
    == side.bed_areas.fill + side.bank_areas.fill
}

// Lowering the road never yields less soil, and never needs more fill, except by way of the limit's
// walls. Those work the other way, since a deeper road has more cuts walled, and fewer fills.
pub proof fn lower_digs_more(
  station: Station,
  design: Design,
  shallow: CentreDepth,
  deep: CentreDepth,
  shallow_walls: CentreDepth,
  deep_walls: CentreDepth,
) {
  require shallow <= deep and shallow_walls <= deep_walls

  spec poorer = soil_and_fill(station, design, shallow, deep_walls)
  spec richer = soil_and_fill(station, design, deep, shallow_walls)
  claim poorer.0 <= richer.0 and poorer.1 >= richer.1

  soil = soil_thickness(station) else whole_ground
  deeper_is_larger(shapes(station.left, design).0, shallow, deep, soil)
  deeper_is_larger(shapes(station.right, design).0, shallow, deep, soil)
  deeper_is_larger(shapes(station.left, design).1, -deep, -shallow, whole_ground)
  deeper_is_larger(shapes(station.right, design).1, -deep, -shallow, whole_ground)
}

// Marking rock takes its area out of the soil, to within the rounding of four parts.
pub proof fn rock_comes_out_of_soil(station: Station, design: Design, depth: CentreDepth) {
  spec marked = section_at(station, design, depth)
  spec unmarked = section_at(Station { ..station, rock: none }, design, depth)
  claim (marked.soil() + marked.rock() - unmarked.soil()).abs() <= 4
  claim marked.fill() == unmarked.fill()

  if soil_thickness(station) is some(soil) {
    layers_add_up(shapes(station.left, design).0, depth, soil, depth - soil)
    layers_add_up(shapes(station.right, design).0, depth, soil, depth - soil)
  }
}

// However deep the cut goes, it's never credited with more soil than lies between its stakes.
pub proof fn soil_fits_its_layer(station: Station, design: Design, depth: CentreDepth) {
  spec section = section_at(station, design, depth)
  spec span = design.width.units * 100 + section.left.run() + section.right.run()
  claim if station.rock is some(cover) { section.soil() * 1000 <= cover.units * 10 * span + 2000 }

  if soil_thickness(station) is some(soil) {
    layer.fits_its_width(shapes(station.left, design).0, depth, soil, section.left.full_run())
    layer.fits_its_width(shapes(station.right, design).0, depth, soil, section.right.full_run())
  }
}

// How far a bank runs beyond the road's edge, rounded up.
spec fn Side.run(self) -> Int {
  if @bank is :slope(reach) { reach + 1 } else { 0 }
}

// The same, if the limit hadn't stopped it.
spec fn Side.full_run(self) -> Int {
  if @bank is :wall(some(reach)) { reach + 1 } else { @run() }
}
