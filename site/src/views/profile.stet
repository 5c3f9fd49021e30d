// The ground and the road along the centre line. The road can be dragged up and down.
import ../changes
import ../drawing/geometry { Label, Point, blend, clipped, point, range_of }
import ../drawing/terrain { metres_risen }
import ../figures
import ../project
import ../rules/grades { Leg }
import ../rules/plan { Plan, Site }
import ../rules/survey { Hundredths }
import ../rules/volumes { RoadHeight, max_height, min_height }
import ./chart { Axes, Chart, chart_of }

const height = 230.0

// Where a drag began, and by which pointer.
data Grip { pointer: Int, y: F64, height: RoadHeight }

pub view Profile(plan: Plan, width: F64) {
  var grip: Grip? = none
  live frame = frame_for(plan, width, project.settled_height)

  fn grab(event: PointerEvent) {
    if event.button != 0 or @grip is not none { return }
    @grip = Grip { pointer: event.id, y: event.client_y, height: plan.height }
  }

  fn drag(event: PointerEvent) {
    start = @grip else return
    if start.pointer != event.id { return }
    lift = (start.y - event.client_y) / @frame.up.pixels_per_unit()
    lifted =
      start.height + Hundredths.units((lift * 100.0).round().to_int_clamped(-1_000_000, 1_000_000))
    project.try_height(lifted.clamp(min_height, max_height))
  }

  fn let_go(event: PointerEvent) {
    start = @grip else return
    if start.pointer != event.id { return }
    if project.shown.height != start.height { project.hold_height(project.shown.height) }
    cancel()
  }

  fn cancel() {
    @grip = none
    changes.end_drag()
  }

  task cancel_on_escape {
    run while @grip is not none

    await Window.wait_for_key("Escape")
    cancel()
  }

  road = road_of(plan, plan.height)
  handle = @frame.place(point_on(road, (@frame.along.low + @frame.along.high) / 2.0))

  <svg
    class="chart profile"
    viewBox="0 0 {width} {height}"
    role="img"
    aria-label="The ground and the road along the centre line"
  >
    <Earthworks plan={plan} frame={@frame}/>
    <Axes chart={@frame} plan={plan}/>
    <polyline class="road" points={@frame.trace(road)}/>
    <Grades plan={plan} frame={@frame}/>
    <g
      class="grip"
      on.pointerdown={grab(event)}
      on.pointermove={drag(event)}
      on.pointerup={let_go(event)}
      on.pointercancel={cancel()}
    >
      <polyline points={@frame.trace(road)}/>
      <circle cx={handle.x} cy={handle.y} r="12"/>
      <path d="M {handle.x - 4.0} {handle.y - 2.5} l 4 -4 4 4 M {handle.x - 4.0} {handle.y + 2.5} l 4 4 4 -4"/>
    </g>
  </svg>
}

view Earthworks(plan: Plan, frame: Chart) {
  ground = ground_of(plan)

  <polygon class="earth" points={frame.trace(closed_at(ground, frame.up.low))}/>
  for index, leg in plan.legs key index {
    <LegEarthworks plan={plan} frame={frame} leg={leg} ground={ground[leg.first..leg.last + 1]}/>
  }
  <polyline class="ground" points={frame.trace(ground)}/>
}

// A shape can only be clipped by a straight line, so each leg has shapes of its own.
view LegEarthworks(plan: Plan, frame: Chart, leg: Leg, ground: List<Point>) {
  cut = clipped(closed_at(ground, frame.up.low), it => above_road(plan, leg, it))
  fill = clipped(closed_at(ground, frame.up.high), it => -above_road(plan, leg, it))

  <g class="leg">
    <polygon class="soil" points={frame.trace(cut)}/>
    <polygon class="fill" points={frame.trace(fill)}/>
    for index in 0..ground.size {
      top = rock_top(plan.sites[leg.first + index], ground, index) else continue
      rock = clipped(closed_at(top, frame.up.low - 30.0), it => it.y - frame.up.low)
      <polygon class="bedrock" points={frame.trace(rock)}/>
      <polygon class="rock" points={frame.trace(clipped(rock, it => above_road(plan, leg, it)))}/>
    }
  </g>
}

// A line runs up from each break to the top of the chart, where the legs' grades are written.
view Grades(plan: Plan, frame: Chart) {
  for index, site in plan.sites key index {
    if site.portion.station.new_grade is none { continue }
    corner = frame.place(road_at(plan, plan.height, index))
    <g class="break">
      <line x1={corner.x} x2={corner.x} y1="2" y2={corner.y}/>
      <circle cx={corner.x} cy={corner.y} r="3.5"/>
    </g>
  }
  for index, leg in plan.legs key index {
    from = frame.along.at(F64(plan.distance_at(leg.first)))
    to = frame.along.at(F64(plan.distance_at(leg.last)))
    label = Label { text: figures.grade(leg.grade), x: (from + to) / 2.0 }
    if label.x + label.half_width() + 2.0 <= to {
      <text class="leg-grade" x={label.x} y="12" text-anchor="middle">{label.text}</text>
    }
  }
}

// The frame fits the road where it was last left, so that the scale holds still during a drag.
fn frame_for(plan: Plan, width: F64, settled: RoadHeight) -> Chart {
  (low, high) = range_of((ground_of(plan) + road_of(plan, settled)).map(it => it.y))
  margin = max((high - low) * 0.1, 1.5)
  chart_of(plan, width, height, low - margin, high + margin)
}

fn ground_of(plan: Plan) -> List<Point> {
  plan.sites.map(
    site => point(F64(site.portion.station.distance), F64(site.portion.station.ground))
  )
}

fn road_at(plan: Plan, start: RoadHeight, index: Size) -> Point {
  point(F64(plan.distance_at(index)), F64(start) + metres_risen(plan.sites[index]))
}

// Returns the road's ends, with its corners between them.
fn road_of(plan: Plan, start: RoadHeight) -> List<Point> {
  [road_at(plan, start, 0)] + plan.legs.map(leg => road_at(plan, start, leg.last))
}

// The distance has to be between the line's ends.
fn point_on(line: [Point], distance: F64) -> Point {
  next = line.partition_point(it => it.x < distance)
  (from, to) = (line[next - 1], line[next])
  point(distance, blend(from.y, to.y, (distance - from.x) / (to.x - from.x)))
}

fn above_road(plan: Plan, leg: Leg, spot: Point) -> F64 {
  start = road_at(plan, plan.height, leg.first)
  spot.y - (start.y + (spot.x - start.x) * F64(leg.grade) / 100.0)
}

fn closed_at(line: [Point], level: F64) -> List<Point> {
  line + [point(line[line.size - 1].x, level), point(line[0].x, level)]
}

// A station's rock follows the ground for as much of a leg as the station stands for.
fn rock_top(site: Site, ground: [Point], index: Size) -> List<Point>? {
  depth = F64(try site.portion.station.rock)
  (before, here, after) =
    (ground[max(index - 1, 0)], ground[index], ground[min(index + 1, ground.size - 1)])
  [
    point((before.x + here.x) / 2.0, (before.y + here.y) / 2.0 - depth),
    point(here.x, here.y - depth),
    point((here.x + after.x) / 2.0, (here.y + after.y) / 2.0 - depth),
  ]
}
