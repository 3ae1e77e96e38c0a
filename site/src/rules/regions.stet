// Splits a mask into its connected regions, which is how islands, lagoons and bays are counted.
import ./grid { Cell, Column, Mask, Row, area, cell_at, cell_count, column_of, row_of }

// Whether two cells that only meet at a corner are joined.
pub type Joining = sides | sides_and_corners

pub type Region = List<Cell>

pub spec fn touches(a: Cell, b: Cell, joining: Joining) -> Bool {
  across = (column_of(a) - column_of(b)).abs()
  down = (row_of(a) - row_of(b)).abs()
  across + down == 1 or (joining == :sides_and_corners and across == 1 and down == 1)
}

// Each cell touches an earlier one, so there's a way from any of them to the first.
pub spec fn is_connected(region: [Cell], joining: Joining) -> Bool {
  region.size > 0 and every i in 1..region.size {
    any j in 0..i { touches(region[j], region[i], joining) }
  }
}

// No more of the mask touches the region.
pub spec fn is_whole(region: [Cell], mask: Mask, joining: Joining) -> Bool {
  every cell in region {
    every other: Cell {
      if mask[other] and touches(cell, other, joining) { region.has(other) }
    }
  }
}

pub fn regions(mask: Mask, joining: Joining) -> List<Region> {
  claim every region in result { is_connected(region, joining) }
  claim every region in result { is_whole(region, mask, joining) }

  // Every cell of the mask is in a region, nothing else is, and none is counted twice.
  claim every cell: Cell {
    mask[cell] == any region in result { region.has(cell) }
  }

  claim result.sum(region => region.size) == area(mask)

  var left: Mask = copy mask
  var found = List<Region>()
  for cell in 0..cell_count {
    invariant every earlier in 0..cell { not left[earlier] }

    // What's been found is finished, and it and `left` share the mask between them.
    invariant every region in found { is_connected(region, joining) }
    invariant every region in found { is_whole(region, mask, joining) }
    invariant every other: Cell {
      if left[other] { mask[other] }
    }

    invariant every other: Cell {
      (mask[other] and not left[other]) == any region in found { region.has(other) }
    }

    invariant area(left) + found.sum(region => region.size) == area(mask)

    if left[cell] { found.push(flood(edit left, cell, joining)) }
  }

  found
}

// `after` is `before` without the region's cells, each of which it had.
spec fn is_taken(region: [Cell], before: Mask, after: Mask) -> Bool {
  area(after) + region.size == area(before)
    and every cell in region { before[cell] }
    and every cell: Cell { after[cell] == (before[cell] and not region.has(cell)) }
}

spec fn is_cut_off(cell: Cell, mask: Mask, joining: Joining) -> Bool {
  every other: Cell {
    if touches(cell, other, joining) { not mask[other] }
  }
}

// Takes the region that `start` is in out of `left`.
fn flood(edit left: Mask, start: Cell, joining: Joining) -> Region {
  require left[start]
  claim result.has(start) and is_connected(result, joining)
  claim is_whole(result, old left, joining)
  claim is_taken(result, old left, left)

  var region: Region = [start]
  var visited = 0
  left[start] = false
  while visited < region.size {
    // The region grows in one piece, by just the cells that `left` loses.
    invariant is_taken(region, old left, left) and region.has(start)
    invariant is_connected(region, joining)

    // Nothing that's left touches a visited cell, so the region is whole once all are visited.
    invariant every i in 0..visited { is_cut_off(region[i], left, joining) }

    from = region[visited]
    around = neighbors(from, joining)
    for at, next in around {
      invariant is_taken(region, old left, left) and region.has(start)
      invariant every i in 0..visited { is_cut_off(region[i], left, joining) }
      invariant every i in 0..at { not left[around[i]] }

      if left[next] {
        left[next] = false
        region.push(next)
      }
    }

    visited += 1
  }

  region
}

pub fn neighbors(cell: Cell, joining: Joining) -> List<Cell> {
  claim every other: Cell { result.has(other) == touches(cell, other, joining) }

  var found = List<Cell>()
  for down in -1..=1 {
    for across in -1..=1 {
      steps = across.abs() + down.abs()
      if steps == 0 or (steps == 2 and joining == :sides) { continue }
      x = Column.of(column_of(cell) + across) else continue
      y = Row.of(row_of(cell) + down) else continue
      found.push(cell_at(x, y))
    }
  }

  found
}
