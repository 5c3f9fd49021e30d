// The list of hauls, in truckloads.
import browser
import icons { Icon }
import extra/data_table
import ../figures
import ../haul_rows { HaulRow, haul_row, hauls_as_csv }
import ../rules/design { Design }
import ../rules/plan { Plan }
import ../spotlight

const columns = [
  data_table.column("number", "#"),
  data_table.column("material", "Material"),
  data_table.column("from", "From", sortable: false),
  data_table.column("to", "To", sortable: false),
  data_table.column("distance", "Distance (m)", numeric: true),
  data_table.column("volume", "Volume (m³)", numeric: true),
  data_table.column("loads", "Loads", numeric: true),
]

pub view HaulList(plan: Plan) {
  live rows = plan.jobs.map(job => haul_row(plan, job))
  live table = data_table.table(@rows, row => "{row.number}", columns, is_paged: false)

  <section class="sheet hauls" aria-labelledby="hauls-title">
    <header>
      <h2 id="hauls-title">"Hauls"</h2>
      <button
        class="ghost small"
        disabled={@rows.is_empty()}
        on.click={Files.download(File([hauls_as_csv(@rows)], "hauls.csv"))}
      >
        <Icon name={icons.download}/>"Download CSV"
      </button>
    </header>
    <data_table.Table
      table={@table}
      label="Hauls"
      cards={false}
      empty="Nothing has to go by truck."
    >
      view row(index, row) {
        <data_table.TableRow
          table={@table}
          index={index}
          row={row}
          cell={HaulCell}
          class.lit={spotlight.number == row.record.number}
          on.pointerenter={spotlight.shine_on(row.record.number)}
          on.pointerleave={spotlight.clear()}
        />
      }
    </data_table.Table>
    <p class="hint">
      "Volumes are measured in the ground. Each haul swells by {swells(plan.design)}, and is rounded up to whole loads of {plan.design.truck} m³. "
      if plan.pushed() > 0 {
        <span class="pushed">
          "{figures.volume(plan.pushed())} m³ needs no truck: it's pushed across the road, from a station's cut to its own fill."
        </span>
      }
    </p>
  </section>
}

fn swells(design: Design) -> Text {
  rock_swell = design.rock_swell else return "{design.swell}%"
  "{design.swell}% if it's soil or {rock_swell}% if it's rock"
}

view HaulCell(row: HaulRow, field: Text) {
  match field {
    "number" => <span class="haul-number">"{row.number}"</span>
    "material" => <span><span class="swatch {row.material.name}"></span>{row.material.label}</span>
    "from" => "{row.from}"
    "to" => "{row.to}"
    "distance" => if row.distance is some(metres) {
      "{figures.brief(metres)}"
    } else {
      <span class="muted">"off site"</span>
    }
    "volume" => "{figures.volume(row.volume.units)}"
    else => <b>{row.loads.with_commas()}</b>
  }
}
