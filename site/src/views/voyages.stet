// The logbook's table of voyages.
import fields
import extra/data_table { column }
import ../rules/voyage { Voyage, VoyageNumber, leg_count }

pub data Line { number: VoyageNumber, legs: Int, points: Int, rank: Text }
pub Line is fields.Fields

fn Line.of(begun: Voyage) -> Line {
  Line {
    number: begun.number,
    legs: begun.legs.size,
    points: begun.total(),
    rank: begun.rank()?.title else "",
  }
}

pub view Voyages(voyages: List<Voyage>, on.open: VoyageNumber) {
  live lines = voyages.map(begun => Line.of(begun)).reversed()
  live columns = [
    column("number", "Voyage"),
    column("legs", "Legs done"),
    column("points", "Points"),
    column("rank", "Rank", sortable: false),
    data_table.actions_column("Open"),
  ]
  live table = data_table.table(@lines, line => "{line.number}", @columns)

  <data_table.Table table={@table} label="Voyages">
    view cell(line, field) {
      match field {
        "number" => <strong>"Voyage {line.number.with_commas()}"</strong>
        "legs" => "{line.legs} of {leg_count}"
        "actions" => <button
          class="small"
          aria-label="Open voyage {line.number}"
          on.click={on.open(line.number)}
        >
          "Open"
        </button>
        else => "{@table.cell_text(line, field)}"
      }
    }
  </data_table.Table>
  <data_table.Footer table={@table}/>
}
