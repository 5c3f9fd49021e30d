// The first sheet: the answer, a sketch of it, its totals and any warnings.
import ../haul_rows { haul_row }
import ../rules/plan { Plan }
import ../spotlight
import ./hillside { Hillside }
import ./totals { Totals }
import ./verdict { Verdict }
import ./warnings { Warnings }

pub view Overview(plan: Plan, width: F64) {
  <section class="sheet answer" aria-label="The balance">
    <Verdict/>
    <figure id="sketch">
      <Hillside plan={plan} width={width}/>
      <figcaption class="hint legend">
        if plan.jobs.first_where(job => job.number == spotlight.number) is some(job) {
          <b>{haul_row(plan, job).summary()}</b>
        } else {
          <span>"A sketch from the downhill side, not to scale"</span>
          <span><span class="swatch haul"></span>"Soil along the road"</span>
          <span><span class="swatch off-site"></span>"Soil off or onto the site"</span>
          <span><span class="swatch rock"></span>"Rock to the tip"</span>
        }
      </figcaption>
    </figure>
    <Totals plan={plan}/>
    <Warnings plan={plan}/>
  </section>
}
