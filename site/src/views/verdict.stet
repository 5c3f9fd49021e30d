// The answer: the road's height, and how well it balances.
import ../figures
import ../project
import ../rules/plan { Plan }
import ../rules/volumes { RoadHeight }
import ./height_controls { HeightControls }

pub view Verdict() {
  <header class="verdict">
    <div>
      <p class="eyebrow" class.held={not project.is_following_balance}>
        {standing(project.shown.height, project.best, project.is_following_balance)}
      </p>
      <h2>
        <strong>"{figures.height(project.shown.height)} m"</strong>
        " at station {figures.distance(project.shown.distance_at(0))} m"
      </h2>
      <p class="outcome" role="status">{outcome(project.shown)}</p>
    </div>
    <HeightControls/>
  </header>
}

fn standing(height: RoadHeight, best: RoadHeight, is_following: Bool) -> Text {
  if is_following { return "Best balance" }
  if height == best { return "Held at the balance" }
  direction = if height > best { "above" } else { "below" }
  "Held {figures.height((height - best).abs())} m {direction} the balance"
}

fn outcome(plan: Plan) -> Text {
  amount = "{figures.volume(plan.surplus().abs())} m³"
  if plan.surplus() < 0 { return "The embankments are {amount} of soil short." }
  if plan.surplus() > 0 { return "The digging leaves {amount} of soil to spare." }
  if plan.needed() > 0 { return "The digging supplies the embankments exactly." }
  if plan.rock() > 0 {
    "Only rock is dug, and there's nothing to fill."
  } else {
    "There's nothing to dig or to fill."
  }
}
