// The one grid that every chart is drawn on. A chart has no size or scale of its own, so a cell of
// the model always stands for as much ground as a cell of the new island.
import vectors { Vec2, vec2 }

pub const columns = 160
pub const rows = 120
pub const cell_count = columns * rows

pub type Column = Int where 0 <= it < columns
pub type Row = Int where 0 <= it < rows

// Cells are numbered row by row, from the northwest corner.
pub type Cell = Int where 0 <= it < cell_count

// A yes or a no for each cell, such as whether it's dry.
pub type Mask = List<Bool> where it.size == cell_count

// In cells, from the chart's northwest corner.
pub type Point = Vec2<F64>

pub fn cell_at(x: Column, y: Row) -> Cell {
  claim column_of(result) == x and row_of(result) == y

  y * columns + x
}

pub fn column_of(cell: Cell) -> Column { cell % columns }
pub fn row_of(cell: Cell) -> Row { cell / columns }

pub fn center_of(cell: Cell) -> Point { vec2(F64(column_of(cell)) + 0.5, F64(row_of(cell)) + 0.5) }

pub fn centroid(cells: [Cell]) -> Point {
  total = vec2(cells.sum(cell => center_of(cell).x), cells.sum(cell => center_of(cell).y))
  total / F64(cells.size)
}

// This is none for a point that's off the chart.
pub fn cell_under(point: Point) -> Cell? {
  if not (0.0 <= point.x < F64(columns) and 0.0 <= point.y < F64(rows)) { return none }
  cell_at(point.x.to_int_clamped(0, columns - 1), point.y.to_int_clamped(0, rows - 1))
}

// How many cells lie between this one and the nearest edge of the chart.
pub fn distance_to_edge(cell: Cell) -> Int {
  claim (result == 0)
    == (column_of(cell) == 0
      or column_of(cell) == columns - 1
      or row_of(cell) == 0
      or row_of(cell) == rows - 1)

  (x, y) = (column_of(cell), row_of(cell))
  min(min(x, columns - 1 - x), min(y, rows - 1 - y))
}

pub fn distance_squared(a: Cell, b: Cell) -> Int {
  (across, down) = (column_of(a) - column_of(b), row_of(a) - row_of(b))
  across * across + down * down
}

pub fn mask_where(is_in: fn(Cell) -> Bool) -> Mask {
  List.filled_by(cell_count, cell => is_in(cell))
}

// Area is the exact count of cells.
pub fn area(mask: Mask) -> Size { mask.count(is_in => is_in) }

pub fn cells_of(mask: Mask) -> List<Cell> {
  claim result.size == area(mask)
  claim every cell: Cell { result.has(cell) == mask[cell] }

  var cells = List<Cell>()
  for cell, is_in in mask {
    if is_in { cells.push(cell) }
  }

  cells
}
