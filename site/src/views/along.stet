// The sheet with the charts that run along the road.
import ../rules/plan { Plan }
import ./mass_diagram { MassDiagram }
import ./profile { Profile }

pub view AlongTheRoad(plan: Plan, width: F64) {
  <section class="sheet" aria-label="Along the road">
    <header>
      <h2>"Profile"</h2>
      <p class="hint">"Heights in metres along the centre line. Drag the road up or down."</p>
    </header>
    <Profile plan={plan} width={width}/>
    <header>
      <h2>"Running total of surplus soil"</h2>
      <p class="hint">"In m³. It climbs through a cut and falls through a fill."</p>
    </header>
    <MassDiagram plan={plan} width={width}/>
    <p class="hint legend">
      <span><span class="swatch haul"></span>"A haul along the road, as thick as its volume"</span>
      <span><span class="swatch off-site"></span>"Soil to the tip, or from the borrow pit"</span>
    </p>
  </section>
}
