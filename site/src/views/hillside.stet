// A sketch of the finished road on its hillside, with an arrow for each haul.
import ../drawing/geometry { Label, Point, point, points_text, spaced_out }
import ../drawing/sketch { Marker, Tree, sketch_of }
import ../figures
import ../haul_rows { haul_row }
import ../rules/plan { Job, Plan }
import ../spotlight

pub view Hillside(plan: Plan, width: F64) {
  height = (width * 0.42).clamp(250.0, 420.0)
  picture = sketch_of(plan, width, height)
  largest = F64(plan.jobs.map(job => job.haul.volume).max() else 1)

  <svg
    class="chart hillside"
    viewBox="0 0 {width} {height}"
    role="img"
    aria-label="A sketch of the road on its hillside, with its hauls"
  >
    for index, face in picture.faces key index {
      <polygon
        class="face"
        data-surface={face.surface}
        style.--shade="{face.shade.round()}%"
        points={points_text(face.corners)}
      />
    }
    <StationMarks plan={plan} markers={picture.markers} width={width} baseline={height - 4.0}/>
    for index, tree in picture.trees key index { <Fir tree={tree}/> }
    for job in plan.jobs {
      <Arrow
        plan={plan}
        job={job}
        course={course_of(job, picture.markers)}
        weight={1.2 + min(width / 180.0, 4.3) * (F64(job.haul.volume) / largest).sqrt()}
      />
    }
  </svg>
}

view StationMarks(plan: Plan, markers: [Marker], width: F64, baseline: F64) {
  labels = List.filled_by(markers.size, index => Label {
    text: figures.distance(plan.distance_at(index)),
    x: markers[index].front().x,
  })

  for index, marker in markers key index {
    <polyline class="station-line" points={points_text(marker.line)}/>
  }
  for index, label in spaced_out(labels, width) key index {
    <text class="station-name" x={label.x} y={baseline} text-anchor="middle">{label.text}</text>
  }
}

view Fir(tree: Tree) {
  (x, y, height) = (tree.foot.x, tree.foot.y, tree.height)
  lit = [
    point(x, y - height),
    point(x - height * 0.27, y - height * 0.1),
    point(x, y - height * 0.04),
  ]
  shaded = lit.map(it => point(2.0 * x - it.x, it.y))

  <polygon class="fir" points={points_text(lit)}/>
  <polygon class="fir shaded" points={points_text(shaded)}/>
}

// A curve that's pulled toward `bend`.
data Course { start: Point, bend: Point, end: Point }

// A haul along the road arches over it. The others leave or join it from the front of the picture.
fn course_of(job: Job, markers: [Marker]) -> Course {
  match job.haul.route {
    :along(from, to) => {
      (start, end) = (markers[from].centre, markers[to].centre)
      lift = min(26.0 + (end.x - start.x).abs() * 0.36, (start.y + end.y) * 0.9)
      Course { start, bend: point((start.x + end.x) / 2.0, (start.y + end.y) / 2.0 - lift), end }
    }
    :from_pit(to) => {
      outward = spur_from(markers[to], 1.0)
      Course { start: outward.end, bend: outward.bend, end: outward.start }
    }
    :soil_to_tip(from) => spur_from(markers[from], 1.0)
    :rock_to_tip(from) => spur_from(markers[from], -1.0)
  }
}

fn spur_from(marker: Marker, side: F64) -> Course {
  start = marker.centre
  drop = max((marker.front().y - start.y) * 0.6, 30.0)
  Course {
    start,
    bend: point(start.x, start.y + drop * 0.5),
    end: point(start.x + side * 16.0, start.y + drop),
  }
}

view Arrow(plan: Plan, job: Job, course: Course, weight: F64) {
  Course { start, bend, end } = course
  heading = (end.y - bend.y).atan2(end.x - bend.x)
  size = 7.0 + weight * 1.3
  head = [end, behind(end, heading + 0.48, size), behind(end, heading - 0.48, size)]
  neck = behind(end, heading, size * 0.7)
  shaft = "M {start.x} {start.y} Q {bend.x} {bend.y} {neck.x} {neck.y}"

  <g
    class="arrow"
    class.off-site={job.haul.route is :from_pit(_) | :soil_to_tip(_)}
    class.rock={job.haul.route is :rock_to_tip(_)}
    class.lit={spotlight.number == job.number}
    on.pointerenter={spotlight.shine_on(job.number)}
    on.pointerleave={spotlight.clear()}
  >
    <title>{haul_row(plan, job).summary()}</title>
    <path class="outline" d={shaft} stroke-width={weight + 2.0}/>
    <path class="shaft" d={shaft} stroke-width={weight}/>
    <polygon points={points_text(head)}/>
  </g>
}

fn behind(tip: Point, heading: F64, distance: F64) -> Point {
  point(tip.x - heading.cos() * distance, tip.y - heading.sin() * distance)
}
