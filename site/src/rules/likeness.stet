// Lays the land over the model as one piece, and moves, turns and flips it to find the best fit.
import math
import vectors { vec2 }
import ./grid {
  Cell, Mask, Point, area, cell_at, cell_under, cells_of, column_of, columns, row_of, rows,
}
import ./runs { Run, runs_of }
import ./spots { Spots, Step }

// The search runs after every stroke, so it begins with a small sample of the land. That's tried at
// this many angles, and at every spot of a coarse chart.
const turns = 36
const first_sample = 200

// Each round nudges the best fits so far. `sample` is how many of the land's points it looks at.
data Round { fits: Size, sample: Size?, strides: List<F64> }

const rounds = [
  Round { fits: 48, sample: 250, strides: [2.0, 1.0] },
  Round { fits: 10, sample: 1000, strides: [1.0] },
  Round { fits: 2, sample: none, strides: [0.5, 0.25] },
]

// A nudge slides the land east or south by a stride of so many cells, or turns it by about as far.
const turn_per_cell = 0.03

const slides_and_turns = [
  (1.0, 0.0, 0.0), (0.0, 1.0, 0.0), (0.0, 0.0, 1.0),
  (-1.0, 0.0, 0.0), (0.0, -1.0, 0.0), (0.0, 0.0, -1.0),
]

// The largest share of `land` that lies on the model, once it's been moved, turned or flipped any
// way. It's first scaled to the model's area, so the answer says nothing about size.
pub fn likeness(land: Mask, model: Mask) -> F64 {
  // Whatever the search might miss, it never misses the model itself.
  claim if land == model and area(model) > 0 { result == 1.0 }

  (cells, model_cells) = (cells_of(land), cells_of(model))
  if cells.is_empty() or model_cells.is_empty() { return 0.0 }
  if land == model { return 1.0 }
  points = points_of(cells, (F64(model_cells.size) / F64(cells.size)).sqrt())
  sample = sample_of(points, first_sample)
  coarse = CoarseChart.of(Spots.on(model_cells))
  var fits = List<PosedFit>()
  for is_flipped in [false, true] {
    for turn in 0..turns {
      fits.push(coarse.best_fit(sample, is_flipped, math.tau * F64(turn) / F64(turns)))
    }
  }

  for round in rounds {
    looked_at: [Point] = if round.sample is some(size) { sample_of(points, size) } else { points }
    fits = best(round.fits, fits).map(fit => nudged(fit.pose, looked_at, model, round.strides))
  }

  F64(best(1, fits)[0].count) / F64(points.size)
}

// Points that are evenly spread over the scaled land, measured from its middle. A cell that's
// scaled to cover several of the model's has a point for each, or a speck would fit anywhere.
fn points_of(cells: [Cell], scale: F64) -> List<Point> {
  // A far-off addition would pull the centroid away from a tracing, and even off the chart.
  middle = vec2(median(cells.map(column_of)), median(cells.map(row_of)))
  across = max(1, scale.round().to_int_clamped())
  parts = List.filled_by(across * across, part => {
    vec2(F64(part % across) + 0.5, F64(part / across) + 0.5) / F64(across)
  })

  var points = List<Point>()
  for cell in cells {
    corner = vec2(F64(column_of(cell)), F64(row_of(cell))) - middle
    for part in parts { points.push((corner + part) * scale) }
  }

  points
}

fn median(numbers: [Int]) -> F64 { F64(numbers.sorted()[numbers.size / 2]) }

// Steps of the golden ratio don't fall in with any pattern in the land, as even steps could.
fn sample_of(points: [Point], size: Size) -> List<Point> {
  require points.size > 0

  List.filled_by(size, i => {
    along = F64(i) * 0.6180339887498949
    points[((along - along.floor()) * F64(points.size)).to_int_clamped(0, points.size - 1)]
  })
}

// Where the land's middle is put, and how the land is turned about it.
data Pose { center: Point, is_flipped: Bool, angle: F64 }

// `count` is how many of the land's points lie on the model in that pose.
data PosedFit { pose: Pose, count: Int }

fn best(count: Size, fits: [PosedFit]) -> List<PosedFit> {
  fits.sorted_by(fit => -fit.count)[..min(count, fits.size)]
}

// Where the land's east and south lie.
fn axes(is_flipped: Bool, angle: F64) -> (Point, Point) {
  (cos, sin) = (angle.cos(), angle.sin())
  (if is_flipped { vec2(-cos, -sin) } else { vec2(cos, sin) }, vec2(-sin, cos))
}

fn PosedFit.of(pose: Pose, points: [Point], model: Mask) -> PosedFit {
  (east, south) = axes(pose.is_flipped, pose.angle)
  count = points.count(point => {
    cell_under(pose.center + east * point.x + south * point.y) is some(cell) and model[cell]
  })

  PosedFit { pose, count }
}

// Nudges the land for as long as that helps.
fn nudged(start: Pose, points: [Point], model: Mask, strides: [F64]) -> PosedFit {
  var fit = PosedFit.of(start, points, model)
  for stride in strides {
    loop {
      count = fit.count
      for (east, south, turn) in slides_and_turns {
        center = fit.pose.center + vec2(east, south) * stride
        angle = fit.pose.angle + stride * turn * turn_per_cell
        next = PosedFit.of(Pose { ..fit.pose, center, angle }, points, model)
        if next.count > fit.count { fit = next }
      }

      if fit.count == count { break }
    }
  }

  fit
}

// The chart with one cell for each spot, and those between the spots left out. `dry` is the model.
data CoarseChart { step: Step, dry: List<Run> }

fn CoarseChart.of(spots: Spots) -> CoarseChart {
  step = spots.step
  dry = spots.cells.map(cell => cell_at(column_of(cell) / step, row_of(cell) / step))
  CoarseChart { step, dry: runs_of(dry) }
}

// Each point votes for all the spots at which the land's middle would put it on the model.
fn CoarseChart.best_fit(self, points: [Point], is_flipped: Bool, angle: F64) -> PosedFit {
  (width, height) = (columns.ceil_div(@step), rows.ceil_div(@step))
  (east, south) = axes(is_flipped, angle)

  // How many more votes each spot has than the one before it.
  var gains = List.filled(width * height + 1, 0)
  for point in points {
    offset = (east * point.x + south * point.y) / F64(@step)
    (across, down) = (offset.x.round().to_int_clamped(), offset.y.round().to_int_clamped())
    for run in @dry {
      (row, from, to) = (run.row - down, max(0, run.from - across), min(width, run.to - across))
      if 0 <= row < height and from < to {
        gains[row * width + from] += 1
        gains[row * width + to] -= 1
      }
    }
  }

  var votes = 0, most = 0, winner = 0
  for spot, gain in gains {
    votes += gain
    if votes > most { (most, winner) = (votes, spot) }
  }

  center = vec2(F64(winner % width * @step) + 0.5, F64(winner / width * @step) + 0.5)
  PosedFit { pose: Pose { center, is_flipped, angle }, count: most }
}
