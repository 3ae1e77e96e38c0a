// Land as runs of cells along its rows. Those are far quicker to lay over each other than cells
// are.
import ./grid { Cell, column_of, row_of }

// The cells of one row, from column `from` up to but not including `to`. They may be off the chart.
pub data Run { row: Int, from: Int, to: Int }

pub fn Run.size(self) -> Int { @to - @from }

pub fn size_of(runs: [Run]) -> Int { runs.sum(run => run.size()) }

pub fn Run.slid(self, east: Int, south: Int) -> Run {
  Run { row: @row + south, from: @from + east, to: @to + east }
}

// The cells have to be in order.
pub fn runs_of(cells: [Cell]) -> List<Run> {
  var runs = List<Run>()
  for cell in cells {
    (x, y) = (column_of(cell), row_of(cell))
    if runs.last() is some(last) and last.row == y and last.to == x {
      runs[runs.size - 1].to += 1
    } else {
      runs.push(Run { row: y, from: x, to: x + 1 })
    }
  }

  runs
}

// The same shapes, all scaled alike to have about `area` cells between them. A speck may shrink to
// nothing.
pub fn scaled_to(area: Int, shapes: [List<Run>]) -> List<List<Run>> {
  scale = (F64(area) / F64(shapes.sum(runs => size_of(runs)))).sqrt()
  tall = shapes.map(runs => heightened(runs, scale))

  // Plain rounding gains or loses whole rows and columns, and with them up to 3% of the area. So
  // the width makes up for the rows, and each of four rows rounds at a different point.
  stretch = F64(area) / F64(tall.sum(runs => size_of(runs)))
  tall.map(runs => runs.map(run => {
    rounding = (F64(run.row % 4) + 0.5) / 4.0
    Run { ..run, from: scaled(run.from, stretch, rounding), to: scaled(run.to, stretch, rounding) }
  }))
}

fn heightened(runs: [Run], scale: F64) -> List<Run> {
  var tall = List<Run>()
  for run in runs {
    for row in scaled(run.row, scale, 0.5)..scaled(run.row + 1, scale, 0.5) {
      tall.push(Run { ..run, row })
    }
  }

  tall
}

fn scaled(cells: Int, scale: F64, rounding: F64) -> Int {
  (F64(cells) * scale + rounding).floor().to_int_clamped()
}

// The cells of a chart that nothing has covered yet. Each row's runs are in order from the west.
pub type Bare { by_row: List<List<Run>> }

// The runs have to be in order.
pub fn Bare.of(runs: [Run]) -> Bare {
  var by_row = List<List<Run>>()
  for row in 0..=(runs.last()?.row else 0) { by_row.push(runs.filter(run => run.row == row)) }
  Bare { by_row }
}

pub fn Bare.size(self) -> Int { @by_row.sum(runs => size_of(runs)) }

// How many cells `cover` would take.
pub fn Bare.count_under(self, runs: [Run], east: Int, south: Int) -> Int {
  var count = 0
  for run in runs {
    (from, to) = (run.from + east, run.to + east)
    for gap in @by_row.get(run.row + south) else continue {
      if gap.from >= to { break }
      if gap.to > from { count += min(gap.to, to) - max(gap.from, from) }
    }
  }

  count
}

// Takes the cells that the runs lie on, once they've been slid east and south.
pub fn Bare.cover(edit self, runs: [Run], east: Int, south: Int) {
  for run in runs {
    Run { row, from, to } = run.slid(east, south)
    var left = List<Run>()
    for gap in @by_row.get(row) else continue {
      if gap.from < from { left.push(Run { ..gap, to: min(gap.to, from) }) }
      if to < gap.to { left.push(Run { ..gap, from: max(gap.from, to) }) }
    }

    @by_row[row] = left
  }
}
