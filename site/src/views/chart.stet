// What the charts along the road have in common. They share one scale of distance, so they line up.
import ../drawing/geometry { Label, Point, Scale, point, points_text, spaced_out }
import ../figures
import ../rules/plan { Plan, Site }

const left_margin = 52.0
const right_margin = 16.0
const top_margin = 10.0
const bottom_margin = 26.0

// `along` places metres of road, and `up` the chart's own values.
pub data Chart { width: F64, height: F64, along: Scale, up: Scale }

pub fn chart_of(plan: Plan, width: F64, height: F64, low: F64, high: F64) -> Chart {
  (first, last) = (plan.distance_at(0), plan.distance_at(plan.sites.size - 1))
  Chart {
    width,
    height,
    along: Scale {
      low: F64(first),
      high: F64(last),
      start: left_margin,
      end: width - right_margin,
    },
    up: Scale { low, high, start: height - bottom_margin, end: top_margin },
  }
}

pub fn Chart.place(self, spot: Point) -> Point { point(@along.at(spot.x), @up.at(spot.y)) }

pub fn Chart.trace(self, spots: [Point]) -> Text { points_text(spots.map(spot => @place(spot))) }

// Returns where the road that a station stands for begins and ends, in metres.
pub fn ends_of(site: Site) -> (F64, F64) {
  (F64(site.portion.from) / 100.0, F64(site.portion.to) / 100.0)
}

pub view Axes(chart: Chart, plan: Plan) {
  stations = plan.sites.map(site => {
    distance = site.portion.station.distance
    Label { text: figures.distance(distance), x: chart.along.at(F64(distance)) }
  })

  <g class="axes">
    for index, value in chart.up.ticks(32.0) key index {
      y = chart.up.at(value)
      <line x1={chart.along.start} x2={chart.along.end} y1={y} y2={y}/>
      <text class="value" x={chart.along.start - 6.0} y={y + 4.0} text-anchor="end">
        {figures.tick(value)}
      </text>
    }
    for index, station in stations key index {
      <line x1={station.x} x2={station.x} y1={chart.up.end} y2={chart.up.start + 4.0}/>
    }
    for index, label in spaced_out(stations, chart.width) key index {
      <text x={label.x} y={chart.up.start + 18.0} text-anchor="middle">{label.text}</text>
    }
  </g>
}
