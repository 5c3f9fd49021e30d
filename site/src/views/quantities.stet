// The volumes at each station, and how they're worked out, so that the totals can be checked.
import fields
import extra/data_table
import ../figures
import ../rules/plan { Plan }
import ./chart { ends_of }

data QuantityRow {
  station: Text,
  height: Text,
  grade: Text,
  length: Text,
  soil: Text,
  rock: Text,
  fill: Text,
  needed: Text,
  total: Text,
}

QuantityRow is fields.Fields

const columns = [
  data_table.column("station", "Station (m)", sortable: false, numeric: true),
  data_table.column("height", "Road height (m)", sortable: false, numeric: true),
  data_table.column("grade", "Grade to next (%)", sortable: false, numeric: true),
  data_table.column("length", "Length (m)", sortable: false, numeric: true),
  data_table.column("soil", "Soil dug", sortable: false, numeric: true),
  data_table.column("rock", "Rock dug", sortable: false, numeric: true),
  data_table.column("fill", "Fill built", sortable: false, numeric: true),
  data_table.column("needed", "Soil needed", sortable: false, numeric: true),
  data_table.column("total", "Running total", sortable: false, numeric: true),
]

pub view Quantities(plan: Plan) {
  live rows = List.filled_by(plan.sites.size, index => row_at(plan, index))
  live table = data_table.table(@rows, row => row.station, columns, is_paged: false)

  <section class="sheet quantities" aria-labelledby="quantities-title">
    <header>
      <h2 id="quantities-title">"Quantities"</h2>
      <p class="hint">
        "Volumes in m³. Each station stands for the road halfway to its neighbours."
      </p>
    </header>
    <data_table.Table table={@table} label="Quantities" cards={false}/>
    <p class="hint">
      "A volume is a section's area times its length, which adds up to the same as average end areas. "
      "Soil needed is the fill before it shrinks by {plan.design.shrink}%. "
      "At a wall, only the ground over or under the road's own bed is counted. "
      "There's no allowance for ditches, topsoil, surfacing or curves."
    </p>
  </section>
}

fn row_at(plan: Plan, index: Size) -> QuantityRow {
  site = plan.sites[index]
  (from, to) = ends_of(site)
  QuantityRow {
    station: figures.distance(plan.distance_at(index)),
    height: figures.height(plan.height_at(index)),
    grade: if index + 1 < plan.sites.size {
      figures.to_a_tenth(site.portion.level.grade)
    } else {
      ""
    },
    length: figures.metres(to - from),
    soil: figures.volume(site.volumes.soil),
    rock: figures.volume(site.volumes.rock),
    fill: figures.volume(site.volumes.fill),
    needed: figures.volume(site.volumes.needed),
    total: figures.signed_volume(plan.totals[index + 1]),
  }
}
