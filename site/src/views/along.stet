// The sheet with the charts that run along the road.
import page
import ../rules/plan { Plan }
import ./mass_diagram { MassDiagram }
import ./profile { Profile }

pub view AlongTheRoad(plan: Plan) {
  // The charts are drawn a unit to a pixel, so that their labels are one size on any screen.
  var width = 800.0

  task measure {
    await page.watch_rect("#profile", box => if box is some(found) {
      @width = max(found.width, 240.0)
    })
  }

  <section class="sheet" aria-label="Along the road">
    <header>
      <h2>"Profile"</h2>
      <p class="hint">"Heights in metres along the centre line. Drag the road up or down."</p>
    </header>
    <div id="profile"><Profile plan={plan} width={@width}/></div>
    <header>
      <h2>"Running total of surplus soil"</h2>
      <p class="hint">"In m³. It climbs through a cut and falls through a fill."</p>
    </header>
    <MassDiagram plan={plan} width={@width}/>
    <p class="hint legend">
      <span><span class="swatch haul"></span>"A haul along the road, as thick as its volume"</span>
      <span><span class="swatch off-site"></span>"Soil to the tip, or from the borrow pit"</span>
    </p>
  </section>
}
