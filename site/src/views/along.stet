// The sheet with the charts that run along the road.
import page
import ../rules/plan { Plan }
import ./profile { Profile }

pub view AlongTheRoad(plan: Plan) {
  // The charts are drawn a unit to a pixel, so that their labels are one size on any screen.
  var width = 800.0

  task measure {
    await page.watch_rect("#profile", box => if box is some(found) {
      @width = max(found.width, 240.0)
    })
  }

  <section class="sheet" aria-labelledby="profile-title">
    <header>
      <h2 id="profile-title">"Profile"</h2>
      <p class="hint">"Heights in metres along the centre line. Drag the road up or down."</p>
    </header>
    <div id="profile"><Profile plan={plan} width={@width}/></div>
  </section>
}
