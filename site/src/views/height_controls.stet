// The field, the slider and the button that set the road's height.
import icons { Icon }
import ../changes
import ../project
import ../rules/survey { Hundredths }
import ../rules/volumes { max_height, min_height }

const slider_reach: Hundredths = 3

pub view HeightControls() {
  // The slider's ends ignore a drag that's under way, or they would slide from under the thumb.
  live lowest = max(min(project.best - slider_reach, project.settled_height), min_height)
  live highest = min(max(project.best + slider_reach, project.settled_height), max_height)

  <div class="height-controls">
    <label>
      "Road height (m)"
      <input
        type="number"
        step="0.01"
        min={min_height}
        max={max_height}
        value={project.shown.height}
        on.change={project.hold_height(value)}
      />
    </label>
    <button
      class="primary"
      disabled={project.is_following_balance}
      on.click={project.follow_balance()}
    >
      <Icon name={icons.scale}/>"Balance"
    </button>
    <div class="slider">
      <small>"More cut"</small>
      <input
        type="range"
        aria-label="Raise or lower the road"
        min={@lowest}
        max={@highest}
        step="0.01"
        value={project.shown.height}
        on.input={project.try_height(value)}
        on.change={project.hold_height(value)}
        on.blur={changes.end_drag()}
      />
      <small>"More fill"</small>
    </div>
  </div>
}
