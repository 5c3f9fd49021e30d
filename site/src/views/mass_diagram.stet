// The running total of surplus soil. Each haul is a level band, from the cut where the curve climbs
// to the fill where it falls.
import ../drawing/geometry { Point, blend, point, points_text, range_of }
import ../figures
import ../haul_rows { haul_row }
import ../rules/plan { Job, Plan }
import ../spotlight
import ./chart { Axes, chart_of, ends_of }

const height = 290.0

pub view MassDiagram(plan: Plan, width: F64) {
  (low, high) = range_of(plan.totals.map(total => cubic_metres(total)))
  margin = max((high - low) * 0.06, 1.0)
  frame = chart_of(plan, width, height, low - margin, high + margin)

  <svg
    class="chart mass"
    viewBox="0 0 {width} {height}"
    role="img"
    aria-label="The running total of surplus soil, which ends at {figures.volume(plan.surplus())} m³"
  >
    <Axes chart={frame} plan={plan}/>
    for job in plan.jobs {
      :along(from, to) = job.haul.route else continue
      <Band
        plan={plan}
        job={job}
        corners={band_of(plan, job, from, to).map(it => frame.place(it))}
      />
    }
    <polyline class="balance-line" points={frame.trace(balance_line_of(plan))}/>
    <polyline class="curve" points={frame.trace(curve_of(plan))}/>
    for job in plan.jobs {
      (:from_pit(site) | :soil_to_tip(site)) = job.haul.route else continue
      <polyline
        class="off-site"
        class.lit={spotlight.number == job.number}
        points={frame.trace(step_at(plan, site))}
        on.pointerenter={spotlight.shine_on(job.number)}
        on.pointerleave={spotlight.clear()}
      >
        <title>{haul_row(plan, job).summary()}</title>
      </polyline>
    }
  </svg>
}

// `corners` are in pixels. The first two are at the cut, and the last two at the fill.
view Band(plan: Plan, job: Job, corners: [Point]) {
  thickness = corners[0].y - corners[1].y
  (start, end) = ((corners[0].x + corners[1].x) / 2.0, (corners[2].x + corners[3].x) / 2.0)
  y = corners[0].y - thickness / 2.0
  length = (end - start).abs()
  name = if length >= 130.0 {
    "#{job.number}: {job.loads.with_noun("load", "loads")}"
  } else {
    "#{job.number}"
  }

  <g
    class="band"
    class.lit={spotlight.number == job.number}
    on.pointerenter={spotlight.shine_on(job.number)}
    on.pointerleave={spotlight.clear()}
  >
    <title>{haul_row(plan, job).summary()}</title>
    <polygon points={points_text(corners)}/>
    if thickness >= 22.0 and length >= 44.0 {
      <text x={(start + end) / 2.0} y={y + 4.0} text-anchor="middle">
        if end > start { "{name} →" } else { "← {name}" }
      </text>
    }
  </g>
}

fn cubic_metres(tenths: Int) -> F64 { F64(tenths) / 10.0 }

fn curve_of(plan: Plan) -> List<Point> {
  [point(ends_of(plan.sites[0]).0, 0.0)] + List.filled_by(
    plan.sites.size,
    site => point(ends_of(plan.sites[site]).1, cubic_metres(plan.totals[site + 1])),
  )
}

// Returns where the curve reaches a level, within a site at which it climbs or falls.
fn crossing(plan: Plan, site: Size, level: Int) -> Point {
  (from, to) = ends_of(plan.sites[site])
  (before, after) = (plan.totals[site], plan.totals[site + 1])
  point(blend(from, to, F64(level - before) / F64(after - before)), cubic_metres(level))
}

fn band_of(plan: Plan, job: Job, cut: Size, fill: Size) -> List<Point> {
  (bottom, top) = (job.haul.level, job.haul.level + job.haul.volume)
  [
    crossing(plan, cut, bottom),
    crossing(plan, cut, top),
    crossing(plan, fill, top),
    crossing(plan, fill, bottom),
  ]
}

// Where soil leaves the road or is brought in, the balance line steps along the curve.
fn step_at(plan: Plan, site: Size) -> List<Point> {
  (before, after) = (plan.line[site], plan.line[site + 1])
  if before == after { [] } else { [crossing(plan, site, before), crossing(plan, site, after)] }
}

fn balance_line_of(plan: Plan) -> List<Point> {
  curve = curve_of(plan)
  steps = List.filled_by(plan.sites.size, site => step_at(plan, site))
  [curve[0]] + steps.flat_map(step => step) + [curve[curve.size - 1]]
}
