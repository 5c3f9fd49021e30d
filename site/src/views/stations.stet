// The table in which the survey is entered.
import icons { Icon }
import extra/data_table
import widgets/toasts
import ../figures
import ../project
import ../rules/survey { Distance, Station, max_stations }
import ./paste_dialog { PasteDialog }

const columns = [
  data_table.column("distance", "Station (m)", sortable: false, numeric: true),
  data_table.column("ground", "Ground (m)", sortable: false, numeric: true),
  data_table.column("left", "Left (%)", sortable: false, numeric: true),
  data_table.column("right", "Right (%)", sortable: false, numeric: true),
  data_table.column("rock", "Rock at (m)", sortable: false, numeric: true),
  data_table.column("new_grade", "New grade (%)", sortable: false, numeric: true),
  data_table.column("remove", "", sortable: false, has_data: false),
]

// One page holds every station. An unpaged table would draw only the rows in view, and a new
// station's field has to be there to take the focus.
const all_rows = data_table.Query { page_size: max_stations }

pub view Stations() {
  var is_pasting = false
  live table = data_table.table(project.current.survey.stations, it => "{it.id}", columns, all_rows)

  <section class="sheet stations" aria-labelledby="stations-title">
    <header>
      <h2 id="stations-title">"Stations"</h2>
      <button class="ghost small" on.click={@is_pasting = true}>
        <Icon name={icons.clipboard_paste}/>"Paste"
      </button>
      <button
        class="ghost small"
        data-tip="Aim each leg at the ground at its far end, within the limits"
        on.click={project.fit_grades()}
      >
        <Icon name={icons.trending_up}/>"Fit grades"
      </button>
      <button class="small" on.click={add()}><Icon name={icons.plus}/>"Add station"</button>
    </header>
    <data_table.Table table={@table} label="Stations" cards={false} cell={StationCell}/>
    <p class="hint">
      "A side slope is positive where the ground climbs away from the centre line. "
      <b>"Rock at"</b>
      " marks all below that depth as unusable: 0 is bare rock, and blank is none. A "
      <b>"New grade"</b>
      " holds from its station until the next one that has one."
    </p>
    if @is_pasting { <PasteDialog on.close={@is_pasting = false}/> }
  </section>
}

view StationCell(station: Station, field: Text) {
  place = "at {figures.distance(station.distance)} m"

  match field {
    "distance" => <input
      type="number"
      step="0.1"
      id="distance-{station.id}"
      min="0"
      max="2000"
      aria-label="Distance of the station {place}"
      value={station.distance}
      on.change={move(station.id, value)}
    />
    "ground" => <input
      type="number"
      step="0.01"
      min="-500"
      max="5000"
      aria-label="Ground {place}"
      value={station.ground}
      on.change={change(station.id, it => it.ground = value)}
    />
    "left" => <input
      type="number"
      min="-200"
      max="200"
      aria-label="Left slope {place}"
      value={station.left}
      on.change={change(station.id, it => it.left = value)}
    />
    "right" => <input
      type="number"
      min="-200"
      max="200"
      aria-label="Right slope {place}"
      value={station.right}
      on.change={change(station.id, it => it.right = value)}
    />
    "rock" => <input
      type="number"
      step="0.01"
      placeholder="none"
      min="0"
      max="30"
      aria-label="Depth to unusable rock {place}"
      value={station.rock}
      on.change={change(station.id, it => it.rock = value)}
    />
    "new_grade" => if station.id != project.current.survey.first().id {
      <input
        type="number"
        step="0.1"
        min="-25"
        max="25"
        aria-label="New grade {place}"
        value={station.new_grade}
        on.change={change(station.id, it => it.new_grade = value)}
      />
    }
    else => <button
      class="ghost icon small"
      aria-label="Remove the station {place}"
      disabled={project.current.survey.stations.size <= 2}
      on.click={remove(station.id)}
    >
      <Icon name={icons.x}/>
    </button>
  }
}

fn change(id: Int, make_change: fn(edit Station)) {
  project.change_station(id, make_change) catch refusal {
    toasts.show(refusal.message(), kind: :error)
  }
}

fn move(id: Int, distance: Distance) {
  project.move_station(id, distance) catch refusal { toasts.show(refusal.message(), kind: :error) }
}

fn add() {
  project.add_station() catch refusal { return toasts.show(refusal.message(), kind: :error) }
  Window.focus("distance-{project.current.survey.last().id}")
}

fn remove(id: Int) {
  project.remove_station(id) catch refusal { toasts.show(refusal.message(), kind: :error) }
}
