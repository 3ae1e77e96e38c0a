import random
import ./commission { Commission }
import ./grid { center_of }
import ./order { Order, chart_count }
import ./runs { runs_of }
import ./shapes { crescent, discs, disguised, example, resized, ring, shape, sketch, tossed }

// A letter F, which has no symmetry.
fn is_in_letter(x: Int, y: Int) -> Bool {
  30 <= y < 90 and 40 <= x and x < if y < 44 { 90 } else if 54 <= y < 66 { 76 } else { 56 }
}

test "a tracing is a copy even if it's moved, flipped, turned, shrunk or cut up" {
  model = shape(is_in_letter)
  expect likeness(model, model) == 1.0
  expect likeness(shape((x, y) => is_in_letter(x - 1, y)), model) == 1.0
  expect is_copy(shape((x, y) => is_in_letter(x - 50, y + 20)), model)
  expect is_copy(shape((x, y) => is_in_letter(150 - x, y)), model)
  expect is_copy(shape((x, y) => is_in_letter(y, 140 - x)), model)
  expect is_copy(shape((x, y) => is_in_letter(2 * x, 2 * y)), model)
  expect is_copy(shape((x, y) => is_in_letter(x, y) and y != 48 and y != 70), model)
}

test "other shapes aren't copies, and nor is open water" {
  model = shape(is_in_letter)
  expect not is_copy(ring(), model) and not is_copy(crescent(), model)
  expect not is_copy(shape((_, _) => false), model)
}

// A block of 1,000 cells, with as many at each end moved so far off that no turn brings them back.
// They're stood in a line there, so that sliding can't bring many back either.
fn block_without(moved: Int) -> Mask {
  shape((x, y) => {
    at = 50 * (y - 50) + x - 50
    (50 <= x < 100 and moved <= at < 1000 - moved)
      or (x == 5 and 15 <= y < 15 + moved)
      or (x == 144 and 105 - moved <= y < 105)
  })
}

test "82% of the land may lie on the model, and no more" {
  model = block_without(0)
  expect likeness(block_without(90), model) == 0.82 and not is_copy(block_without(90), model)
  expect likeness(block_without(89), model) == 0.822 and is_copy(block_without(89), model)
}

// Two blocks, far apart, of which the second has `fitting` cells and a tail that makes it up
// to 500.
fn blocks_with_tail(fitting: Int) -> Mask {
  shape((x, y) => {
    (5 <= y < 25 and (5 <= x < 30 or 0 <= 20 * (x - 130) + y - 5 < fitting))
      or (130 <= x < 132 and 0 <= 2 * (y - 25) + x - 130 < 500 - fitting)
  })
}

test "the islands may cover 90% of the model between them, and no more" {
  model = block_without(0)
  expect coverage(islands_of(blocks_with_tail(400)), model) == 0.9
  expect not is_copy(blocks_with_tail(400), model) and is_copy(blocks_with_tail(401), model)
}

// Otherwise "Not a copy" would turn on and off as the land neared the size that's wanted.
test "likeness doesn't follow the size of the land or of the model" {
  model_percent = each(60, 80, 100, 125)
  radius = each(20, 30, 40, 50)
  model = shape((x, y) => is_in_letter(100 * x / model_percent, 100 * y / model_percent))
  land = discs([(80, 60, radius)], holes: [(80 + radius / 2, 60, radius * 4 / 5)])
  expect likeness(land, model).is_near(likeness(crescent(), shape(is_in_letter)), 0.02)
}

test "nor does it for land of a few cells" {
  model = Order(each(2, 3, 7), :ring).model_land
  lines = each(["#"], ["###"], ["#..", "#..", "###"], [".#.", "###", ".#."], ["###", "#.#", "###"])
  speck = sketch(lines, left: 80, top: 60)
  expect likeness(speck, model).is_near(likeness(resized(speck, 18.0), model), 0.02)
}

// The model, disguised, with 84% to 90% of it on the model where it stands, and as large as that.
fn near_copy(model: Mask, edit rng: random.Rng) -> Mask {
  loop {
    shrunk = resized(model, 0.92 + 0.08 * rng.float())
    land = disguised(shrunk, edit rng)
    (cells, scale) = (cells_of(land), (F64(area(model)) / F64(area(land))).sqrt())
    on_model = cells.count(cell => {
      at = vec2(80.0, 60.0) + (center_of(cell) - vec2(80.0, 60.0)) * scale
      cell_under(at) is some(under) and model[under]
    })

    if 84 * cells.size <= 100 * on_model <= 90 * cells.size { return land }
  }
}

test "land that's clearly over the limit is a copy, whatever was added and however it lies" {
  set_time_limit(120s)
  var rng = random.new(each(1..=100))
  model = Order(1 + rng.below(chart_count), :ring).model_land
  land = near_copy(model, edit rng)
  expect is_copy(land, model) and is_copy(tossed(land, edit rng), model)
}

// Tries the land both ways up, at every slide by whole cells, after each turn of so many degrees.
fn best_fit(land: Mask, model: Mask, degrees: Int) -> F64 {
  scale = (F64(area(model)) / F64(area(land))).sqrt()
  (cells, ground) = (cells_of(land), runs_of(cells_of(model)))
  var most = 0
  for flip in [1.0, -1.0] {
    for turn in 0..360 / degrees {
      angle = math.tau * F64(turn * degrees) / 360.0
      (cos, sin) = (scale * angle.cos(), scale * angle.sin())
      laid = cells.map(cell => {
        (x, y) = (flip * F64(column_of(cell)), F64(row_of(cell)))
        ((x * cos - y * sin).round().to_int_clamped(), (x * sin + y * cos).round().to_int_clamped())
      })

      (east, south) = (laid.map(at => at.0).max() else 0, laid.map(at => at.1).max() else 0)
      width = east - (laid.map(at => at.0).min() else 0) + 161
      height = south - (laid.map(at => at.1).min() else 0) + 120

      // For each slide, how many more cells are on the model than for the one just west of it.
      var gains = List.filled(width * height, 0)
      for (x, y) in laid {
        for run in ground {
          start = (run.row + south - y) * width + east - x
          gains[start + run.from] += 1
          gains[start + run.to] -= 1
        }
      }

      var count = 0
      for gain in gains {
        count += gain
        most = max(most, count)
      }
    }
  }

  F64(most) / F64(cells.size)
}

// A disguised tracing, another chart's island, or a plain shape.
fn any_land(model: Mask, edit rng: random.Rng) -> Mask {
  land = match rng.below(3) {
    0 => disguised(model, edit rng)
    1 => Order(1 + rng.below(chart_count), :ring).model_land
    else => example(Commission.all[rng.below(Commission.all.size)])
  }

  tossed(land, edit rng)
}

test "the search falls only a little short of one that tries every place" {
  set_time_limit(120s)
  var rng = random.new(each(1..=30))
  model = Order(1 + rng.below(chart_count), :ring).model_land
  land = any_land(model, edit rng)

  // The search also turns and slides by less than that, which can gain it a little.
  slow = best_fit(land, model, 3)
  expect slow - 0.015 <= likeness(land, model) <= slow + 0.03
}
