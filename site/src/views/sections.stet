// A drawing of each station's cross-section, with its areas and where to stake its banks.
import icons { Icon }
import ../drawing/geometry { Point, point, points_text, range_of }
import ../drawing/outline { Half, half_of }
import ../figures
import ../rules/design { Design }
import ../rules/plan { Plan, Site, long_reach }
import ../rules/section { Bank }
import ../rules/survey { Hundredths }

const width = 300.0
const height = 170.0

// A bank that runs further than this is cropped in its drawing, and is pointed out.
const long_metres = F64(long_reach) / 1000.0

pub view Sections(plan: Plan) {
  // All the sections share one scale, so that they can be compared by eye.
  (_, span) = range_of(plan.sites.map(site => frame_of(site, plan.design).span))

  <section class="sheet" aria-labelledby="sections-title">
    <header>
      <h2 id="sections-title">"Cross-sections"</h2>
      <p class="hint">
        "All at one scale, looking along the road. Stakes are measured from its centre."
      </p>
    </header>
    <ol class="sections">
      for index, site in plan.sites key site.portion.station.id {
        <SectionCard
          site={site}
          road_height={plan.height_at(index)}
          design={plan.design}
          scale={width / span}
        />
      }
    </ol>
  </section>
}

// The middle of a section, and the metres that its drawing's width has to cover.
data Frame { middle: Point, span: F64 }

fn frame_of(site: Site, design: Design) -> Frame {
  (left, right) = (half_of(site, :left, design), half_of(site, :right, design))
  (start, end) = (shown_stake(left), shown_stake(right))
  (low, high) = range_of([0.0, left.depth, start.y, end.y])
  span = max(start.x + end.x + 3.0, (high - low + 2.0) * width / height)
  Frame { middle: point((end.x - start.x) / 2.0, (low + high) / 2.0), span }
}

fn shown_stake(half: Half) -> Point { half.ground(half.edge + min(half.reach, long_metres)) }

view SectionCard(site: Site, road_height: Hundredths, design: Design, scale: F64) {
  (left, right) = (half_of(site, :left, design), half_of(site, :right, design))
  middle = frame_of(site, design).middle
  origin = point(width / 2.0 - middle.x * scale, height / 2.0 + middle.y * scale)
  name = "Station {figures.distance(site.portion.station.distance)} m"

  <li class="section" class.walled={left.has_wall or right.has_wall}>
    <h3>{name}<small>{centre_text(site.section.depth)}</small></h3>
    <svg viewBox="0 0 {width} {height}" role="img" aria-label="{name}, in section">
      <HalfDrawing half={left} pen={Pen { origin, across: -scale, up: scale }}/>
      <HalfDrawing half={right} pen={Pen { origin, across: scale, up: scale }}/>
      <line class="centre-line" x1={origin.x} x2={origin.x} y1="0" y2={height}/>
    </svg>
    <p class="areas">
      <Area kind="soil" label="Soil" area={site.section.soil()}/>
      <Area kind="rock" label="Rock" area={site.section.rock()}/>
      <Area kind="fill" label="Fill" area={site.section.fill()}/>
    </p>
    <p class="road-height">"Road height {figures.height(road_height)} m"</p>
    <Stake side="Left" half={left} bank={site.section.left.bank}/>
    <Stake side="Right" half={right} bank={site.section.right.bank}/>
  </li>
}

fn centre_text(depth: Int) -> Text {
  if depth == 0 { return "at ground level" }
  "{figures.length(depth.abs())} m {if depth > 0 { "cut" } else { "fill" }} at the centre"
}

view Area(kind: Literal, label: Str, area: Int) {
  // A sliver that would be written as 0.00 is left out.
  if area >= 5 {
    <span class="area"><span class="swatch {kind}"></span>"{label} {figures.area(area)} m²"</span>
  }
}

view Stake(side: Str, half: Half, bank: Bank) {
  stake = half.stake()
  (out, rise) = (figures.metres(stake.x), figures.metres(stake.y.abs()))
  place = if half.is_cut() {
    "top of cut {out} m out, {rise} m up"
  } else {
    "toe of fill {out} m out, {rise} m down"
  }

  if half.has_wall {
    <p class="stake needs-wall">
      <Icon name={icons.brick_wall}/>"{side}: needs a wall, {rise} m high"
      if bank is :wall(some(reach)) {
        ". The bank would have run {figures.length(reach)} m from the road's edge."
      }
    </p>
  } else if half.reach == 0.0 {
    <p class="stake">"{side}: no bank"</p>
  } else if half.reach > long_metres {
    <p class="stake long">"{side}: {place}. That's a long bank, so consider a wall."</p>
  } else {
    <p class="stake">"{side}: {place}"</p>
  }
}

// Places one half's metres on the drawing. `across` is negative for the left half.
data Pen { origin: Point, across: F64, up: F64 }

fn Pen.trace(self, points: [Point]) -> Text {
  points_text(points.map(it => point(@origin.x + it.x * @across, @origin.y - it.y * @up)))
}

// Returns the ground from `depth` below its surface downward, out past the drawing's edges.
fn Pen.ground_below(self, half: Half, depth: F64) -> Text {
  far = half.ground(width / @up)
  bottom = min(min(far.y, half.depth), 0.0) - depth - height / @up
  @trace([
    point(0.0, half.depth - depth),
    point(far.x, far.y - depth),
    point(far.x, bottom),
    point(0.0, bottom),
  ])
}

view HalfDrawing(half: Half, pen: Pen) {
  <g>
    <polygon class="earth" points={pen.ground_below(half, 0.0)}/>
    if half.rock_depth is some(depth) {
      <polygon class="bedrock" points={pen.ground_below(half, depth)}/>
    }
    <polygon class="soil" points={pen.trace(half.soil())}/>
    <polygon class="rock" points={pen.trace(half.rock())}/>
    <polygon class="fill" points={pen.trace(half.fill())}/>
    <polyline class="ground" points={pen.trace([half.ground(0.0), half.ground(width / pen.up)])}/>
    <polyline class="bank" points={pen.trace(half.finished_line())}/>
    if half.has_wall {
      <polyline class="wall" points={pen.trace(half.finished_line()[1..])}/>
    }
    <polyline class="road" points={pen.trace(half.finished_line()[..2])}/>
  </g>
}
