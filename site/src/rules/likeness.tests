import ./shapes { crescent, ring, shape }

// A letter F, which has no symmetry.
fn is_in_letter(x: Int, y: Int) -> Bool {
  30 <= y < 90 and 40 <= x and x < if y < 44 { 90 } else if 54 <= y < 66 { 76 } else { 56 }
}

test "a tracing is a copy even if it's moved, flipped, turned, shrunk or cut up" {
  model = shape(is_in_letter)
  expect likeness(model, model) == 1.0
  expect is_copy(shape((x, y) => is_in_letter(x - 50, y + 20)), model)
  expect is_copy(shape((x, y) => is_in_letter(150 - x, y)), model)
  expect is_copy(shape((x, y) => is_in_letter(y, 140 - x)), model)
  expect is_copy(shape((x, y) => is_in_letter(2 * x, 2 * y)), model)
  expect is_copy(shape((x, y) => is_in_letter(x, y) and y != 48 and y != 70), model)
}

test "other shapes aren't copies, and nor is open water" {
  model = shape(is_in_letter)
  expect not is_copy(ring(), model) and not is_copy(crescent(), model)
  expect not is_copy(shape((_, _) => false), model)
}
