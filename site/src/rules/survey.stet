// Measures the land on a chart. Dry cells that meet at a corner are one island, and water can't
// pass between them, so a wall that looks closed is closed.
import math
import ./grid { Cell, Mask, area, cells_of, center_of, centroid, distance_to_edge, mask_where }
import ./hull
import ./regions { Region, is_connected, neighbors, regions }

// `coast` counts the cell sides at which land meets water, whether that's the sea or a lagoon.
pub data Survey {
  area: Size,
  coast: Int,
  islands: List<Region>,
  lagoons: List<Region>,
  bays: List<Region>,
}

pub fn survey(land: Mask) -> Survey {
  claim result.area == land.count(is_dry => is_dry)
  claim result.islands == regions(land, :sides_and_corners)
  claim result.lagoons == lagoons_of(land)
  claim result.bays == bays_of(land, lagoons_of(land))

  lagoons = lagoons_of(land)
  Survey {
    area: area(land),
    coast: cells_of(land).sum(cell => neighbors(cell, :sides).count(next => not land[next])),
    islands: islands_of(land),
    bays: bays_of(land, lagoons),
    lagoons,
  }
}

pub fn islands_of(land: Mask) -> List<Region> { regions(land, :sides_and_corners) }

// A lagoon is a body of water that doesn't reach the edge of the chart.
pub fn lagoons_of(land: Mask) -> List<Region> {
  // Enclosed water is never land, and the open sea is never a lagoon.
  claim every lagoon in result {
    every cell in lagoon { not land[cell] and distance_to_edge(cell) > 0 }
  }

  claim every lagoon in result { regions(water_of(land), :sides).has(lagoon) }

  // No enclosed water is missed, however little of it there is.
  claim result.size == regions(water_of(land), :sides)
    .count(body => every cell in body { distance_to_edge(cell) > 0 })

  regions(water_of(land), :sides).filter(body => body.all(cell => distance_to_edge(cell) > 0))
}

fn water_of(land: Mask) -> Mask {
  claim every cell: Cell { result[cell] != land[cell] }

  mask_where(cell => not land[cell])
}

spec fn is_in_any(bodies: [Region], cell: Cell) -> Bool {
  any body in bodies { body.has(cell) }
}

// A bay is the open water that a rope would cut off if it were pulled tight round all the land.
fn bays_of(land: Mask, lagoons: [Region]) -> List<Region> {
  claim every bay in result { is_connected(bay, :sides) }
  claim every cell: Cell {
    is_in_any(result, cell)
      == (hull.enclosed_by(land)[cell] and not land[cell] and not is_in_any(lagoons, cell))
  }

  roped = hull.enclosed_by(land)
  var sheltered: Mask = mask_where(cell => roped[cell] and not land[cell])
  for done, lagoon in lagoons {
    invariant every other: Cell {
      sheltered[other]
        == (roped[other] and not land[other] and not is_in_any(lagoons[..done], other))
    }

    spec before = sheltered
    for at, cell in lagoon {
      invariant every other: Cell {
        sheltered[other] == (before[other] and not lagoon[..at].has(other))
      }

      sheltered[cell] = false
    }
  }

  regions(sheltered, :sides)
}

// Where a bay's anchor goes, which is as far from its shores and its mouth as can be.
pub fn mooring(bay: [Cell]) -> Cell {
  require not bay.is_empty()
  claim bay.has(result)

  // The bay is peeled from the outside in, until its last rim is all that's left.
  var water = Set.of(bay)
  var rim = bay.filter(cell => neighbors(cell, :sides).count(next => water.has(next)) < 4)
  for cell in rim { water.swap_remove(cell) }
  while not water.is_empty() {
    invariant rim.all(cell => bay.has(cell))
    invariant every cell in water { bay.has(cell) }

    var inner = List<Cell>()
    for next in rim.flat_map(cell => neighbors(cell, :sides)) {
      invariant inner.all(cell => bay.has(cell))

      if water.swap_remove(next) { inner.push(next) }
    }

    rim = inner
  }

  middle = centroid(bay)
  rim.min_by(cell => (center_of(cell) - middle).length_squared()) else panic("a bay has a rim")
}

// How many times longer a coast is than that of a round island of the same area. Unlike the plain
// length, this doesn't grow just because an island is larger.
pub fn coast_ratio(coast: Int, land_area: Int) -> F64 {
  radius = (F64(land_area) / math.pi).sqrt()

  // Measured along the sides of cells, a circle is as long as the square round it.
  F64(coast) / (8.0 * radius)
}
