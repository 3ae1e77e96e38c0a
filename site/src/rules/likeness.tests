import ./shapes { crescent, discs, ring, shape }

// A letter F, which has no symmetry.
fn is_in_letter(x: Int, y: Int) -> Bool {
  30 <= y < 90 and 40 <= x and x < if y < 44 { 90 } else if 54 <= y < 66 { 76 } else { 56 }
}

test "a tracing is a copy even if it's moved, flipped, turned, shrunk or cut up" {
  model = shape(is_in_letter)
  expect likeness(model, model) == 1.0
  expect likeness(shape((x, y) => is_in_letter(x - 1, y)), model) == 1.0
  expect is_copy(shape((x, y) => is_in_letter(x - 50, y + 20)), model)
  expect is_copy(shape((x, y) => is_in_letter(150 - x, y)), model)
  expect is_copy(shape((x, y) => is_in_letter(y, 140 - x)), model)
  expect is_copy(shape((x, y) => is_in_letter(2 * x, 2 * y)), model)
  expect is_copy(shape((x, y) => is_in_letter(x, y) and y != 48 and y != 70), model)
}

test "other shapes aren't copies, and nor is open water" {
  model = shape(is_in_letter)
  expect not is_copy(ring(), model) and not is_copy(crescent(), model)
  expect not is_copy(shape((_, _) => false), model)
}

// A block of 1,000 cells, with as many at each end moved so far off that no turn brings them back.
// They're stood in a line there, so that sliding can't bring many back either.
fn block_without(moved: Int) -> Mask {
  shape((x, y) => {
    at = 50 * (y - 50) + x - 50
    (50 <= x < 100 and moved <= at < 1000 - moved)
      or (x == 5 and 15 <= y < 15 + moved)
      or (x == 144 and 105 - moved <= y < 105)
  })
}

test "82% of the land may lie on the model, and no more" {
  model = block_without(0)
  expect likeness(block_without(90), model) == 0.82 and not is_copy(block_without(90), model)
  expect likeness(block_without(89), model) == 0.822 and is_copy(block_without(89), model)
}

// Two blocks, far apart, of which the second has `fitting` cells and a tail that makes it up
// to 500.
fn blocks_with_tail(fitting: Int) -> Mask {
  shape((x, y) => {
    (5 <= y < 25 and (5 <= x < 30 or 0 <= 20 * (x - 130) + y - 5 < fitting))
      or (130 <= x < 132 and 0 <= 2 * (y - 25) + x - 130 < 500 - fitting)
  })
}

test "the islands may cover 90% of the model between them, and no more" {
  model = block_without(0)
  expect coverage(islands_of(blocks_with_tail(400)), model) == 0.9
  expect not is_copy(blocks_with_tail(400), model) and is_copy(blocks_with_tail(401), model)
}

// Otherwise "Not a copy" would turn on and off as the land neared the size that's wanted.
test "likeness doesn't follow the size of the land or of the model" {
  model_percent = each(60, 80, 100, 125)
  radius = each(20, 30, 40, 50)
  model = shape((x, y) => is_in_letter(100 * x / model_percent, 100 * y / model_percent))
  land = discs([(80, 60, radius)], holes: [(80 + radius / 2, 60, radius * 4 / 5)])
  expect likeness(land, model).is_near(likeness(crescent(), shape(is_in_letter)), 0.02)
}
