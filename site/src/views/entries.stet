// The logbook's table of finished commissions.
import fields
import icons { Icon }
import extra/data_table { column }
import widgets/dialog
import ../journal
import ../rules/grid
import ../rules/logbook { Entry }
import ../rules/order { ChartNumber }
import ../rules/survey { coast_ratio }
import ../words
import ./toolbar { IconButton }

pub data Line {
  number: Int,
  chart: ChartNumber,
  shape: Text,
  sketch: Text,
  model: Int,
  built: Int,
  coast: F64,
  lagoons: Int,
  miss: Int,
  seal: Text,
}

pub Line is fields.Fields

fn Line.of(number: Int, entry: Entry) -> Line {
  Line {
    number,
    chart: entry.chart,
    shape: entry.commission.title,
    sketch: entry.sketch,
    model: entry.score.model_area,
    built: entry.score.built_area,
    coast: coast_ratio(entry.coast, entry.score.built_area),
    lagoons: entry.lagoons,
    miss: entry.score.per_mille(),
    seal: entry.score.seal()?.title else "No seal",
  }
}

pub view Entries(entries: List<Entry>) {
  live lines = List.filled_by(entries.size, i => Line.of(i + 1, entries[i]))
  live columns = [
    column("shape", "Commission"),
    column("number", "No."),
    column("model", "Model"),
    column("built", "Your land"),
    column("coast", "Coast"),
    column("lagoons", "Lagoons"),
    column("miss", "Miss"),
    column("seal", "Seal", sortable: false),
    data_table.actions_column("Strike out"),
  ]
  live table = data_table.table(@lines, line => "{line.chart}", @columns, default_sort: "-number")

  <data_table.Table table={@table} label="Finished commissions">
    view cell(line, field) {
      match field {
        "shape" => <Shape line={line}/>
        "model" => "{line.model.with_commas()}"
        "built" => "{line.built.with_commas()}"
        "coast" => "{line.coast.to_fixed(1)}×"
        "miss" => "{words.signed_percent(line.miss)}"
        "actions" => <StrikeOut line={line}/>
        else => "{@table.cell_text(line, field)}"
      }
    }
  </data_table.Table>
  <data_table.Footer table={@table}/>
}

view Shape(line: Line) {
  <span class="shape">
    <svg viewBox="0 0 {grid.columns} {grid.rows}" aria-hidden="true"><path d={line.sketch}/></svg>
    {line.shape}
  </span>
}

view StrikeOut(line: Line) {
  <IconButton label="Strike out no. {line.number}" on.click={await strike_out(line.chart)}>
    <Icon name={icons.x}/>
  </IconButton>
}

fn strike_out(chart: ChartNumber) {
  detail =
    "It will no longer count toward the findings, and any later try at its chart will be practice."
  if await dialog.confirm(
    "Strike out this entry?",
    detail: detail,
    accept: "Strike it out",
    is_destructive: true,
  ) {
    journal.strike_out(chart)
  }
}
