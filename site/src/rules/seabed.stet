// The height of the ground under each cell. A cell is dry once its sand reaches the surface.
import extra/perlin
import ./grid { Cell, Mask, cell_count, column_of, distance_to_edge, mask_where, row_of }

pub const sea_level = 4000
pub const summit = 20_000

// The tide carries off sand near the chart's edge, so the ground can rise only this much a cell.
const rise_from_edge = 1500

pub type Height = Int where 0 <= it <= summit

pub type Seabed { pub readonly heights: List<Height> }
  claim @heights.size == cell_count
  // The sea runs all the way round, so the chart's frame can't be one wall of a lagoon.
  claim every cell: Cell {
    if distance_to_edge(cell) == 0 { @heights[cell] == 0 }
  }

pub fn Seabed.of(height_at: fn(Cell) -> Int) -> Seabed {
  Seabed { heights: List.filled_by(cell_count, cell => limit(height_at(cell), cell)) }
}

// Deep water, over a floor that's just uneven enough to give new land a natural coast.
pub fn Seabed.open_water(seed: u64) -> Seabed {
  claim every cell: Cell { not result.is_dry(cell) }

  floor = perlin.Noise { grid_spacing: 44.0, seed, octaves: 3 }
  Seabed.of(cell => {
    bump = floor.sample(F64(column_of(cell)), F64(row_of(cell)))
    (600.0 + 900.0 * bump).to_int_clamped(0, 1300)
  })
}

fn limit(height: Int, cell: Cell) -> Height {
  height.clamp(0, min(summit, distance_to_edge(cell) * rise_from_edge))
}

pub fn Seabed.set_height(edit self, cell: Cell, height: Int) {
  @heights[cell] = limit(height, cell)
}

pub fn Seabed.is_dry(self, cell: Cell) -> Bool { @heights[cell] >= sea_level }

pub fn Seabed.land(self) -> Mask {
  claim every cell: Cell { result[cell] == (@heights[cell] >= sea_level) }

  mask_where(cell => @is_dry(cell))
}
