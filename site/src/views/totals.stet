// What the whole road comes to in soil, rock, truckloads and walls.
import ../figures
import ../rules/plan { Plan }

pub view Totals(plan: Plan) {
  <dl class="totals">
    <Total
      kind="soil"
      label="Soil dug"
      amount="{figures.volume(plan.soil())} m³"
      note="usable as fill"
    />
    <Total
      kind="fill"
      label="Soil needed"
      amount="{figures.volume(plan.needed())} m³"
      note="compacts to {figures.volume(plan.fill())} m³"
    />
    <Total
      kind="rock"
      label="Rock dug"
      amount="{figures.volume(plan.rock())} m³"
      note="never used as fill"
    />
    <Total
      kind="haul"
      label="Truckloads"
      amount={plan.loads().with_commas()}
      note="in {plan.jobs.size.with_noun("haul", "hauls")}"
    />
    <Total kind="wall" label="Walls" amount="{plan.walls()}" note={walls_note(plan)}/>
  </dl>
}

fn walls_note(plan: Plan) -> Text {
  more = if plan.wall_warnings.is_empty() { "none" } else { "{plan.wall_warnings.size} more" }
  if plan.walls() == 0 {
    "{more} between stations"
  } else {
    "see the sections; {more} between stations"
  }
}

view Total(kind: Literal, label: Str, amount: Str, note: Str) {
  <div>
    <dt><span class="swatch {kind}"></span>{label}</dt>
    <dd class="amount">{amount}</dd>
    <dd class="note">{note}</dd>
  </div>
}
