// The convex hull of some land: all that lies inside a rope pulled tight round it.
import ./grid { Cell, Mask, cells_of, column_of, mask_where, row_of }

pub fn enclosed_by(land: Mask) -> Mask {
  cells = cells_of(land)
  first = cells.first() else return land
  last = cells[cells.size - 1]
  (east, west) = (one_side(cells), one_side(cells.reversed()))

  // If all the land is on one line, only `first` and `last` say where that line ends.
  mask_where(cell => first <= cell <= last and is_within(east, cell) and is_within(west, cell))
}

// The corners that the rope bends round on its way from the first cell to the last. This is
// Andrew's monotone chain, which needs the cells in order.
fn one_side(cells: [Cell]) -> List<Cell> {
  var corners = List<Cell>()
  for cell in cells {
    while corners is [.., before, latest] and turn(before, latest, cell) <= 0 {
      corners.truncate(corners.size - 1)
    }

    corners.push(cell)
  }

  corners
}

// The corners are in order, so only the stretch of rope that runs past a cell can shut it out.
fn is_within(corners: [Cell], cell: Cell) -> Bool {
  for i in 1..corners.size {
    (from, to) = (corners[i - 1], corners[i])
    if min(from, to) <= cell <= max(from, to) { return turn(from, to, cell) >= 0 }
  }

  true
}

// Positive if the way from a through b to c turns clockwise, and zero if it's straight.
fn turn(a: Cell, b: Cell, c: Cell) -> Int {
  (column_of(b) - column_of(a)) * (row_of(c) - row_of(a))
    - (row_of(b) - row_of(a)) * (column_of(c) - column_of(a))
}
