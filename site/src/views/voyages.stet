// The logbook's table of voyages.
import fields
import extra/data_table { column }
import ../rules/voyage { Voyage, VoyageNumber, leg_count }

pub data Line { number: VoyageNumber, name: Text, legs: Int, points: Int, rank: Text }
pub Line is fields.Fields

fn Line.of(begun: Voyage) -> Line {
  Line {
    number: begun.number,
    name: "Voyage {begun.number.with_commas()}",
    legs: begun.legs.size,
    points: begun.total(),
    rank: begun.rank()?.title else "",
  }
}

pub view Voyages(voyages: List<Voyage>, on.open: VoyageNumber) {
  live lines = voyages.map(begun => Line.of(begun)).reversed()
  live columns = [
    column("name", "Voyage", sortable: false),
    column("legs", "Legs done"),
    column("points", "Points"),
    column("rank", "Rank", sortable: false),
    data_table.actions_column("Open", width: 88),
  ]
  live table = data_table.table(@lines, line => "{line.number}", @columns)

  <data_table.Table table={@table} label="Voyages">
    view cell(line, field) {
      match field {
        "name" => <strong>{line.name}</strong>
        "legs" => "{line.legs} of {leg_count}"
        "actions" => <button
          class="small"
          aria-label="Open voyage {line.number}"
          on.click={on.open(line.number)}
        >
          "Open"
        </button>
        else => "{@table.cell_text(line, field)}"
      }
    }
  </data_table.Table>
  <data_table.Footer table={@table}/>
}
