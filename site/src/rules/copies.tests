import random
import vectors { vec2 }
import ./grid { area, cell_under, cells_of, center_of }
import ./order { Order, chart_count }
import ./shapes { crescent, disguised, is_in_letter, resized, ring, shape, tossed }

test "a tracing is a copy even if it's moved, flipped, turned, shrunk or cut up" {
  model = shape(is_in_letter)
  expect likeness(model, model) == 1.0
  expect likeness(shape((x, y) => is_in_letter(x - 1, y)), model) == 1.0
  expect is_copy(shape((x, y) => is_in_letter(x - 50, y + 20)), model)
  expect is_copy(shape((x, y) => is_in_letter(150 - x, y)), model)
  expect is_copy(shape((x, y) => is_in_letter(y, 140 - x)), model)
  expect is_copy(shape((x, y) => is_in_letter(2 * x, 2 * y)), model)
  expect is_copy(shape((x, y) => is_in_letter(x, y) and y != 48 and y != 70), model)
}

test "other shapes aren't copies, and nor is open water" {
  model = shape(is_in_letter)
  expect not is_copy(ring(), model) and not is_copy(crescent(), model)
  expect not is_copy(shape((_, _) => false), model)
}

// A block of 1,000 cells, with as many at each end moved so far off that no turn brings them back.
// They're stood in a line there, so that sliding can't bring many back either.
fn block_without(moved: Int) -> Mask {
  shape((x, y) => {
    at = 50 * (y - 50) + x - 50
    (50 <= x < 100 and moved <= at < 1000 - moved)
      or (x == 5 and 15 <= y < 15 + moved)
      or (x == 144 and 105 - moved <= y < 105)
  })
}

test "82% of the land may lie on the model, and no more" {
  model = block_without(0)
  expect likeness(block_without(90), model) == 0.82 and not is_copy(block_without(90), model)
  expect likeness(block_without(89), model) == 0.822 and is_copy(block_without(89), model)
}

// Two blocks, far apart, of which the second has `fitting` cells and a tail that makes it up
// to 500.
fn blocks_with_tail(fitting: Int) -> Mask {
  shape((x, y) => {
    (5 <= y < 25 and (5 <= x < 30 or 0 <= 20 * (x - 130) + y - 5 < fitting))
      or (130 <= x < 132 and 0 <= 2 * (y - 25) + x - 130 < 500 - fitting)
  })
}

test "the islands may cover 90% of the model between them, and no more" {
  model = block_without(0)
  expect coverage(islands_of(blocks_with_tail(400)), model) == 0.9
  expect not is_copy(blocks_with_tail(400), model) and is_copy(blocks_with_tail(401), model)
}

// The model, disguised, with 84% to 90% of it on the model where it stands, and as large as that.
fn near_copy(model: Mask, edit rng: random.Rng) -> Mask {
  loop {
    shrunk = resized(model, 0.92 + 0.08 * rng.float())
    land = disguised(shrunk, edit rng)
    (cells, scale) = (cells_of(land), (F64(area(model)) / F64(area(land))).sqrt())
    on_model = cells.count(cell => {
      at = vec2(80.0, 60.0) + (center_of(cell) - vec2(80.0, 60.0)) * scale
      cell_under(at) is some(under) and model[under]
    })

    if 84 * cells.size <= 100 * on_model <= 90 * cells.size { return land }
  }
}

test "land that's clearly over the limit is a copy, whatever was added and however it lies" {
  set_time_limit(120s)
  var rng = random.new(each(1..=100))
  model = Order(1 + rng.below(chart_count), :ring).model_land
  land = near_copy(model, edit rng)
  expect is_copy(land, model) and is_copy(tossed(land, edit rng), model)
}
