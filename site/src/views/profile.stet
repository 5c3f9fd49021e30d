// The ground and the road along the centre line. The road can be dragged up and down.
import ../drawing/geometry { Point, clipped, point, range_of }
import ../project
import ../rules/plan { Plan }
import ../rules/survey { Hundredths }
import ../rules/volumes { RoadHeight }
import ./chart { Axes, Chart, chart_of, ends_of }

const height = 230.0

// Where a drag began, and by which pointer.
data Grip { pointer: Int, y: F64, height: RoadHeight }

pub view Profile(plan: Plan, width: F64) {
  var grip: Grip? = none
  live frame = frame_for(plan, width, project.settled_height)

  fn take_hold(event: PointerEvent) {
    if event.button != 0 or @grip is not none { return }
    @grip = Grip { pointer: event.id, y: event.client_y, height: plan.height }
  }

  fn drag(event: PointerEvent) {
    held = @grip else return
    if held.pointer != event.id { return }
    lift = (held.y - event.client_y) / @frame.up.pixels_per_unit()
    lifted =
      held.height + Hundredths.units((lift * 100.0).round().to_int_clamped(-1_000_000, 1_000_000))
    project.try_height(lifted.clamp(-1100, 5600))
  }

  fn let_go(event: PointerEvent) {
    held = @grip else return
    if held.pointer != event.id { return }
    if project.shown.height != held.height { project.hold_height(project.shown.height) }
    cancel()
  }

  fn cancel() {
    @grip = none
    project.end_trial()
  }

  task cancel_on_escape {
    run while @grip is not none

    await Window.wait_for_key("Escape")
    cancel()
  }

  road = [
    road_at(plan, plan.height, @frame.along.low),
    road_at(plan, plan.height, @frame.along.high),
  ]
  handle = @frame.place(road_at(plan, plan.height, (@frame.along.low + @frame.along.high) / 2.0))

  <svg
    class="chart profile"
    viewBox="0 0 {width} {height}"
    role="img"
    aria-label="The ground and the road along the centre line"
  >
    <Earthworks plan={plan} frame={@frame}/>
    <Axes chart={@frame} plan={plan}/>
    <polyline class="road" points={@frame.trace(road)}/>
    <g
      class="grip"
      on.pointerdown={take_hold(event)}
      on.pointermove={drag(event)}
      on.pointerup={let_go(event)}
      on.pointercancel={cancel()}
    >
      <polyline points={@frame.trace(road)}/>
      <circle cx={handle.x} cy={handle.y} r="12"/>
      <path d="M {handle.x - 4.0} {handle.y - 2.5} l 4 -4 4 4 M {handle.x - 4.0} {handle.y + 2.5} l 4 4 4 -4"/>
    </g>
  </svg>
}

view Earthworks(plan: Plan, frame: Chart) {
  ground = ground_of(plan)
  earth = closed_at(ground, frame.up.low)

  <polygon class="earth" points={frame.trace(earth)}/>
  <polygon class="soil" points={frame.trace(clipped(earth, it => above_road(plan, it)))}/>
  <polygon
    class="fill"
    points={frame.trace(clipped(closed_at(ground, frame.up.high), it => -above_road(plan, it)))}
  />
  for index in 0..plan.sites.size {
    top = rock_top(plan, ground, index) else continue
    rock = clipped(closed_at(top, frame.up.low - 30.0), it => it.y - frame.up.low)
    <polygon class="bedrock" points={frame.trace(rock)}/>
    <polygon class="rock" points={frame.trace(clipped(rock, it => above_road(plan, it)))}/>
  }
  <polyline class="ground" points={frame.trace(ground)}/>
}

// The frame fits the road where it was last left, so that the scale holds still during a drag.
fn frame_for(plan: Plan, width: F64, settled: RoadHeight) -> Chart {
  ground = ground_of(plan)
  (low, high) = range_of(ground.flat_map(it => [it.y, road_at(plan, settled, it.x).y]))
  margin = max((high - low) * 0.1, 1.5)
  chart_of(plan, width, height, low - margin, high + margin)
}

fn ground_of(plan: Plan) -> List<Point> {
  plan.sites.map(
    site => point(F64(site.portion.station.distance), F64(site.portion.station.ground))
  )
}

fn road_at(plan: Plan, start: RoadHeight, distance: F64) -> Point {
  point(
    distance,
    F64(start) + (distance - F64(plan.distance_at(0))) * F64(plan.design.grade) / 100.0,
  )
}

fn above_road(plan: Plan, spot: Point) -> F64 { spot.y - road_at(plan, plan.height, spot.x).y }

fn closed_at(line: [Point], level: F64) -> List<Point> {
  line + [point(line[line.size - 1].x, level), point(line[0].x, level)]
}

// A station's rock follows the ground for as much of the road as the station stands for.
fn rock_top(plan: Plan, ground: [Point], index: Size) -> List<Point>? {
  depth = F64(try plan.sites[index].portion.station.rock)
  (from, to) = ends_of(plan.sites[index])
  (before, here, after) =
    (ground[max(index - 1, 0)], ground[index], ground[min(index + 1, ground.size - 1)])
  [
    point(from, (before.y + here.y) / 2.0 - depth),
    point(here.x, here.y - depth),
    point(to, (here.y + after.y) / 2.0 - depth),
  ]
}
