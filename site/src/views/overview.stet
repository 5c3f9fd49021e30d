// The first sheet: the answer, a sketch of it, and its totals.
import ../haul_rows { haul_row }
import ../rules/plan { Plan }
import ../spotlight
import ./hillside { Hillside }
import ./verdict { Totals, Verdict }

pub view Overview(plan: Plan, width: F64) {
  <section class="sheet answer" aria-label="The balance">
    <Verdict/>
    <figure id="sketch">
      <Hillside plan={plan} width={width}/>
      <figcaption class="hint">
        if plan.jobs.first_where(job => job.number == spotlight.number) is some(job) {
          <b>{haul_row(plan, job).summary()}</b>
        } else {
          "A sketch from the downhill side, not to scale. Point at an arrow to see its haul."
        }
      </figcaption>
    </figure>
    <Totals plan={plan}/>
  </section>
}
