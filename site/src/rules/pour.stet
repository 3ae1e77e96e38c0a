// Pours the model's land into the new outline, one cell for one cell.
import ./grid { Cell, Mask, area, cells_of, column_of, distance_squared }

// The land at `sources[i]` goes to `targets[i]`, for as long as both lists last.
pub type Pour { pub readonly sources: List<Cell>, pub readonly targets: List<Cell> }

pub fn Pour.new(model: Mask, built: Mask) -> Pour {
  // No land is made, lost or poured twice, and none goes into water.
  claim is_permutation(result.sources, cells_of(model))
  claim is_permutation(result.targets, cells_of(built))

  // What stays behind is the shortage, and what stays bare is the surplus.
  claim result.left_over().size == max(0, area(model) - area(built))
  claim result.unfilled().size == max(0, area(built) - area(model))

  Pour { sources: from_the_west(model).reversed(), targets: from_the_west(built) }
}

// This order keeps whatever isn't poured together, where its size is easy to see.
fn from_the_west(land: Mask) -> List<Cell> {
  cells = cells_of(land)
  tip = cells.min_by(column_of) else return cells
  cells.sorted_by(cell => distance_squared(cell, tip))
}

pub fn Pour.moved(self) -> Size { min(@sources.size, @targets.size) }
pub fn Pour.left_over(self) -> [Cell] { @sources[@moved()..] }
pub fn Pour.unfilled(self) -> [Cell] { @targets[@moved()..] }

// A pour's progress runs from 0 to 1, and each cell is in the air for this much of it.
const flight = 0.28

pub fn Pour.departed(self, progress: F64) -> Size {
  (F64(@moved()) * progress / (1.0 - flight)).ceil().to_int_clamped(0, @moved())
}

pub fn Pour.arrived(self, progress: F64) -> Size { @departed(progress - flight) }

// How much of its way the cell at `index` has gone.
pub fn Pour.flown(self, index: Int, progress: F64) -> F64 {
  (progress - (1.0 - flight) * F64(index) / F64(@moved())) / flight
}
