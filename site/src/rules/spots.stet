// The places on a model that both searches for a copy try first.
import ./grid { Cell, column_of, row_of }

// There are about this many on a model, whatever its size.
const spot_count = 180.0

// How many cells apart the spots are.
pub type Step = Int where it >= 1

// `cells` has the model's cells whose column and row are both multiples of `step`.
pub data Spots { step: Step, cells: List<Cell> }

pub fn Spots.on(model: [Cell]) -> Spots {
  step: Step = max(1, (F64(model.size) / spot_count).sqrt().round().to_int_clamped())
  cells = model.filter(cell => column_of(cell) % step == 0 and row_of(cell) % step == 0)
  Spots { step, cells }
}
