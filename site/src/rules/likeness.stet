// Catches a tracing of the model that's been cut or holed to meet a commission's counts.
import math
import vectors { vec2 }
import ./grid { Mask, Point, area, cell_under, cells_of, center_of, centroid }
import ./jigsaw { coverage }
import ./survey { islands_of }

// Plain crescents, rings and the rest lie no more than about four fifths on a model.
const most_likeness = 0.82

// Two or three round islets of a size cover less of a model than this.
const most_coverage = 0.9

const turns = 36

// A nudge slides the land east or south by a stride of so many cells, or turns it by about as far.
const strides = [4.0, 2.0, 1.0]
const turn_per_cell = 0.03

const nudges = [
  (1.0, 0.0, 0.0), (0.0, 1.0, 0.0), (0.0, 0.0, 1.0),
  (-1.0, 0.0, 0.0), (0.0, -1.0, 0.0), (0.0, 0.0, -1.0),
]

// The land may match the model as one piece, or an island at a time.
pub fn is_copy(land: Mask, model: Mask) -> Bool {
  islands = islands_of(land)
  likeness(land, model) > most_likeness
    or (islands.size >= 2 and coverage(islands, model) > most_coverage)
}

// The largest share of `land` that lies on the model, once it's been moved, turned or flipped any
// way. It's first scaled to the model's area, so the answer says nothing about size.
pub fn likeness(land: Mask, model: Mask) -> F64 {
  // Whatever the search might miss, it never misses the model itself.
  claim if land == model and area(model) > 0 { result == 1.0 }

  (cells, model_cells) = (cells_of(land), cells_of(model))
  if cells.is_empty() or model_cells.is_empty() { return 0.0 }
  if land == model { return 1.0 }
  scale = (F64(model_cells.size) / F64(cells.size)).sqrt()
  (center, model_center) = (centroid(cells), centroid(model_cells))
  upright = cells.map(cell => (center_of(cell) - center) * scale)
  flipped = upright.map(offset => vec2(-offset.x, offset.y))
  best = max(most_on(model, model_center, upright), most_on(model, model_center, flipped))
  F64(best) / F64(cells.size)
}

// Where the land's middle is put, how far it's turned, and how many of its cells are on the model.
data Fit { center: Point, angle: F64, count: Int }

fn Fit.of(model: Mask, offsets: [Point], center: Point, angle: F64) -> Fit {
  heading = vec2(angle.cos(), angle.sin())
  count = offsets.count(offset => {
    cell_under(center + offset.rotate(heading)) is some(cell) and model[cell]
  })

  Fit { center, angle, count }
}

// Tries angles all the way round, and then nudges the best for as long as that helps. A tracing may
// lie between two of them, and a spit that's been added to it pulls its middle off the model's.
fn most_on(model: Mask, center: Point, offsets: [Point]) -> Int {
  var best = best_of(List.filled_by(turns, turn => {
    Fit.of(model, offsets, center, math.tau * F64(turn) / F64(turns))
  }))

  for stride in strides {
    loop {
      next = best_of(nudges.map(((east, south, turn)) => {
        angle = best.angle + stride * turn * turn_per_cell
        Fit.of(model, offsets, best.center + vec2(east, south) * stride, angle)
      }))

      if next.count <= best.count { break }
      best = next
    }
  }

  best.count
}

fn best_of(fits: [Fit]) -> Fit {
  fits.max_by(fit => fit.count) else panic("nothing was tried")
}
