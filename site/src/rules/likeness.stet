// Catches a tracing of the model that's been cut or holed to meet a commission's counts.
import math
import vectors { vec2 }
import ./grid { Mask, Point, cell_under, cells_of, center_of, centroid }

// Plain crescents, rings and the rest lie no more than about three quarters on a model.
const most_likeness = 0.82
const turns = 36
const halvings = 2

pub fn is_copy(land: Mask, model: Mask) -> Bool { likeness(land, model) > most_likeness }

// The largest share of `land` that lies on the model, once it's been centered on it, and turned or
// flipped any way. It's first scaled to the model's area, so the answer says nothing about size.
pub fn likeness(land: Mask, model: Mask) -> F64 {
  (cells, model_cells) = (cells_of(land), cells_of(model))
  if cells.is_empty() or model_cells.is_empty() { return 0.0 }
  scale = (F64(model_cells.size) / F64(cells.size)).sqrt()
  (center, model_center) = (centroid(cells), centroid(model_cells))
  upright = cells.map(cell => (center_of(cell) - center) * scale)
  flipped = upright.map(offset => vec2(-offset.x, offset.y))
  best = max(most_on(model, model_center, upright), most_on(model, model_center, flipped))
  F64(best) / F64(cells.size)
}

// Tries angles all the way round, and then closes in on the best, since a tracing of a thin model
// loses a fifth of its likeness if it lies halfway between two of them.
fn most_on(model: Mask, center: Point, offsets: [Point]) -> Int {
  var step = math.tau / F64(turns)
  var angles = List.filled_by(turns, turn => math.tau * F64(turn) / F64(turns))
  var best = 0, best_angle = 0.0
  for _ in 0..=halvings {
    for angle in angles {
      count = count_on(model, center, angle, offsets)
      if count > best { (best, best_angle) = (count, angle) }
    }

    step /= 2.0
    angles = [best_angle - step, best_angle + step]
  }

  best
}

fn count_on(model: Mask, center: Point, angle: F64, offsets: [Point]) -> Int {
  heading = vec2(angle.cos(), angle.sin())
  offsets.count(offset => cell_under(center + offset.rotate(heading)) is some(cell) and model[cell])
}
