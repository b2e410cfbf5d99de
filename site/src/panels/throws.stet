// The table of measured throws, and the form that adds one.
import fields
import icons { Icon }
import extra/data_table { column }
import ../drill
import ../rules/fitting { Distance, Throw, ThrowTilt }
import ../rules/scene { Wind }
import ../rules/units { Degrees, Meters, nearest_tenth }

pub data Entry {
  number: Int,
  tilt: Degrees,
  tailwind: Int,
  height: Meters,
  measured: Meters,
  modeled: Meters,
  error: Meters,
}

pub Entry is fields.Fields

fn entry(index: Size) -> Entry {
  throw = drill.throws[index]
  modeled = nearest_tenth(throw.predicted(drill.current.model))
  Entry {
    number: index + 1,
    tilt: throw.tilt,
    tailwind: throw.tailwind,
    height: throw.height,
    measured: throw.distance,
    modeled,
    error: modeled - throw.distance,
  }
}

pub view ThrowTable() {
  live columns = [
    column("tilt", "Tilt", width: 80),
    column("tailwind", "Tailwind (kt)", width: 120),
    column("height", "Nozzle (m)", width: 112),
    column("measured", "Measured (m)", width: 132),
    column("modeled", "Model (m)", width: 108),
    column("error", "Error (m)", width: 100),
    data_table.actions_column("Remove"),
  ]
  live entries = List.filled_by(drill.throws.size, index => entry(index))
  live table = data_table.table(@entries, it => "{it.number}", @columns, is_paged: false)

  <data_table.Table
    table={@table}
    label="Measured throws"
    empty="No throws yet."
    style.max-height="22rem"
  >
    view cell(row, field) {
      if field == "actions" {
        <button
          class="ghost icon small"
          aria-label="Remove throw {row.number}"
          data-one-press=""
          on.click={drill.remove_throw(row.number - 1)}
        >
          <Icon name={icons.x}/>
        </button>
      } else if field == "tilt" {
        "{row.tilt}°"
      } else {
        "{@table.cell_text(row, field)}"
      }
    }
  </data_table.Table>
}

// The form's entries are kept outside it, since it goes whenever another tab is opened.
var tilt: ThrowTilt? = none
var tailwind: Wind? = 0
var distance: Distance? = none

pub view ThrowForm() {
  fn entered() -> Throw? {
    height = drill.current.truck.nozzle_height
    Throw { tilt: try @tilt, tailwind: try @tailwind, height, distance: try @distance }
  }

  // The wind is kept, since a day's throws usually share it.
  fn add() {
    drill.add_throw(entered() else return)
    (@tilt, @distance) = (none, none)
    Window.focus("throw-tilt")
  }

  <form class="throw-form" on.submit={add()}>
    <div class="fields">
      <label>"Throw's tilt (°)" <input id="throw-tilt" required value={edit @tilt}/></label>
      <label>"Its tailwind (kt)" <input required value={edit @tailwind}/></label>
      <label>"Its distance (m)" <input inputmode="decimal" required value={edit @distance}/></label>
      <button>"Add throw"</button>
    </div>
    <small class="muted">
      "A headwind is negative. The throw is recorded from the nozzle's present height, "
      "{drill.current.truck.nozzle_height} m."
    </small>
  </form>
}
