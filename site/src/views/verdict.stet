// The answer: the road's height, the controls that change it, and what it comes to.
import icons { Icon }
import ../changes
import ../figures
import ../project
import ../rules/plan { Plan, WallWarning, long_reach }
import ../rules/steepness { GradeWarning, grade_warnings }
import ../rules/stretches { Stretch }
import ../rules/survey { Distance, Hundredths, Tenths }
import ../rules/volumes { RoadHeight, max_height, min_height }

const slider_reach: Hundredths = 3

pub view Verdict() {
  <header class="verdict">
    <div>
      <p class="eyebrow" class.held={not project.is_following_balance}>
        {standing(project.shown.height, project.best, project.is_following_balance)}
      </p>
      <h2>
        <strong>"{figures.height(project.shown.height)} m"</strong>
        " at station {figures.distance(project.shown.distance_at(0))} m"
      </h2>
      <p class="outcome" role="status">{outcome(project.shown)}</p>
    </div>
    <HeightControls/>
  </header>
}

fn standing(height: RoadHeight, best: RoadHeight, is_following: Bool) -> Text {
  if is_following { return "Best balance" }
  if height == best { return "Held at the balance" }
  direction = if height > best { "above" } else { "below" }
  "Held {figures.height((height - best).abs())} m {direction} the balance"
}

fn outcome(plan: Plan) -> Text {
  amount = "{figures.volume(plan.surplus().abs())} m³"
  if plan.surplus() < 0 { return "The embankments are {amount} of soil short." }
  if plan.surplus() > 0 { return "The digging leaves {amount} of soil to spare." }
  if plan.needed() > 0 { return "The digging supplies the embankments exactly." }
  if plan.rock() > 0 {
    "Only rock is dug, and there's nothing to fill."
  } else {
    "There's nothing to dig or to fill."
  }
}

view HeightControls() {
  // The slider's ends ignore a drag that's under way, or they would slide from under the thumb.
  live lowest = max(min(project.best - slider_reach, project.settled_height), min_height)
  live highest = min(max(project.best + slider_reach, project.settled_height), max_height)

  <div class="height-controls">
    <label>
      "Road height (m)"
      <input
        type="number"
        step="0.01"
        min={min_height}
        max={max_height}
        value={project.shown.height}
        on.change={project.hold_height(value)}
      />
    </label>
    <button
      class="primary"
      disabled={project.is_following_balance}
      on.click={project.follow_balance()}
    >
      <Icon name={icons.scale}/>"Balance"
    </button>
    <div class="slider">
      <small>"More cut"</small>
      <input
        type="range"
        aria-label="Raise or lower the road"
        min={@lowest}
        max={@highest}
        step="0.01"
        value={project.shown.height}
        on.input={project.try_height(value)}
        on.change={project.hold_height(value)}
        on.blur={changes.end_drag()}
      />
      <small>"More fill"</small>
    </div>
  </div>
}

pub view Totals(plan: Plan) {
  <dl class="totals">
    <Total
      kind="soil"
      label="Soil dug"
      amount="{figures.volume(plan.soil())} m³"
      note="usable as fill"
    />
    <Total
      kind="fill"
      label="Soil needed"
      amount="{figures.volume(plan.needed())} m³"
      note="compacts to {figures.volume(plan.fill())} m³"
    />
    <Total
      kind="rock"
      label="Rock dug"
      amount="{figures.volume(plan.rock())} m³"
      note="never used as fill"
    />
    <Total
      kind="haul"
      label="Truckloads"
      amount={plan.loads().with_commas()}
      note="in {plan.jobs.size.with_noun("haul", "hauls")}"
    />
    <Total kind="wall" label="Walls" amount="{plan.walls()}" note={walls_note(plan)}/>
  </dl>
  for index, warning in plan.wall_warnings key index {
    <p class="caution wall-warning"><Icon name={icons.brick_wall}/>{wall_note(warning)}</p>
  }
  if long_banks_note(plan) is some(note) {
    <p class="caution long-banks"><Icon name={icons.triangle_alert}/>{note}</p>
  }
  for index, warning in grade_warnings(plan.legs, plan.design) key index {
    <p class="caution grade-warning">
      <Icon name={icons.triangle_alert}/>{grade_note(plan, warning)}
    </p>
  }
}

fn wall_note(warning: WallWarning) -> Text {
  Stretch { from, to, greatest_height } = warning.stretch
  height = greatest_height.map(it => ", up to {figures.to_a_tenth(it)} m high") else ""
  "A wall is needed on the {warning.hand.name}, from {figures.to_a_tenth(from)} to {figures.to_a_tenth(to)} m{height}. Survey a station there."
}

fn grade_note(plan: Plan, warning: GradeWarning) -> Text {
  match warning {
    :crest(at, change) => curve_note("crest", plan.distance_at(at), change)
    :sag(at, change) => curve_note("sag", plan.distance_at(at), change)
    :too_steep(leg) => {
      (from, to) = (plan.distance_at(leg.first), plan.distance_at(leg.last))
      limit = if leg.grade > 0 {
        "climb is {figures.grade(plan.design.climb_limit())}"
      } else {
        "descent is {figures.grade(plan.design.descent_limit())}"
      }

      "The leg from {figures.distance(from)} to {figures.distance(to)} m is too steep, at {figures.grade(leg.grade)}. The limit for a {limit}."
    }
  }
}

fn curve_note(shape: Str, distance: Distance, change: Tenths) -> Text {
  "A {shape} of {figures.tick(F64(change))} points at {figures.distance(distance)} m needs a vertical curve."
}

fn long_banks_note(plan: Plan) -> Text? {
  banks = plan.long_banks()
  longest = try banks.min_by(bank => -bank.reach)
  limit = "over {long_reach / 1000} m"
  place = "on the {longest.hand.name} at {figures.distance(longest.distance)} m, and runs {figures.length(longest.reach)} m out from the road's edge"
  if banks.size == 1 { return "1 bank at a station runs {limit}. It's {place}." }
  "{banks.size} banks at stations run {limit}. The longest is {place}."
}

fn walls_note(plan: Plan) -> Text {
  more = if plan.wall_warnings.is_empty() { "none" } else { "{plan.wall_warnings.size} more" }
  if plan.walls() == 0 {
    "{more} between stations"
  } else {
    "see the sections; {more} between stations"
  }
}

view Total(kind: Literal, label: Str, amount: Str, note: Str) {
  <div>
    <dt><span class="swatch {kind}"></span>{label}</dt>
    <dd class="amount">{amount}</dd>
    <dd class="note">{note}</dd>
  </div>
}
