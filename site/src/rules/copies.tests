import random
import vectors { vec2 }
import ./commission { Commission }
import ./grid { area, cell_under, cells_of, center_of, column_of, mask_where }
import ./order { Order, chart_count }
import ./shapes {
  crescent, cut_up, discs, disguised, is_in_letter, mirrored, pulled_apart, resized, ring, shape,
  strewn, tossed, turned, with_spit,
}
import ./strokes { land_after_all, looped_tracing }

test "a tracing is a copy even if it's moved, flipped, turned, shrunk or cut up" {
  model = shape(is_in_letter)
  expect likeness(model, model) == 1.0
  expect likeness(shape((x, y) => is_in_letter(x - 1, y)), model) == 1.0
  expect is_copy(shape((x, y) => is_in_letter(x - 50, y + 20)), model)
  expect is_copy(shape((x, y) => is_in_letter(150 - x, y)), model)
  expect is_copy(shape((x, y) => is_in_letter(y, 140 - x)), model)
  expect is_copy(shape((x, y) => is_in_letter(2 * x, 2 * y)), model)
  expect is_copy(shape((x, y) => is_in_letter(x, y) and y != 48 and y != 70), model)
}

test "other shapes aren't copies, and nor is open water" {
  model = shape(is_in_letter)
  expect not is_copy(ring(), model) and not is_copy(crescent(), model)
  expect not is_copy(shape((_, _) => false), model)
}

// A block of 1,000 cells, with as many at each end moved so far off that no turn brings them back.
// They're stood in a line there, so that sliding can't bring many back either.
fn block_without(moved: Int) -> Mask {
  shape((x, y) => {
    at = 50 * (y - 50) + x - 50
    (50 <= x < 100 and moved <= at < 1000 - moved)
      or (x == 5 and 15 <= y < 15 + moved)
      or (x == 144 and 105 - moved <= y < 105)
  })
}

test "82% of the land may lie on the model, and no more" {
  model = block_without(0)
  expect likeness(block_without(90), model) == 0.82 and not is_copy(block_without(90), model)
  expect likeness(block_without(89), model) == 0.822 and is_copy(block_without(89), model)
}

// Two blocks, far apart, of which the second has `fitting` cells and a tail that makes it up
// to 500.
fn blocks_with_tail(fitting: Int) -> Mask {
  shape((x, y) => {
    (5 <= y < 25 and (5 <= x < 30 or 0 <= 20 * (x - 130) + y - 5 < fitting))
      or (130 <= x < 132 and 0 <= 2 * (y - 25) + x - 130 < 500 - fitting)
  })
}

test "the islands may cover 90% of the model between them, and no more" {
  model = block_without(0)
  expect coverage(islands_of(blocks_with_tail(400)), model) == 0.9
  expect not is_copy(blocks_with_tail(400), model) and is_copy(blocks_with_tail(401), model)
}

// The model, disguised, with 84% to 90% of it on the model where it stands, and as large as that.
fn near_copy(model: Mask, edit rng: random.Rng) -> Mask {
  loop {
    shrunk = resized(model, 0.92 + 0.08 * rng.float())
    land = disguised(shrunk, edit rng)
    (cells, scale) = (cells_of(land), (F64(area(model)) / F64(area(land))).sqrt())
    on_model = cells.count(cell => {
      at = vec2(80.0, 60.0) + (center_of(cell) - vec2(80.0, 60.0)) * scale
      cell_under(at) is some(under) and model[under]
    })

    if 84 * cells.size <= 100 * on_model <= 90 * cells.size { return land }
  }
}

test "land that's clearly over the limit is a copy, whatever was added and however it lies" {
  set_time_limit(120s)
  var rng = random.new(each(1..=100))
  model = Order(1 + rng.below(chart_count), :ring).model_land
  land = near_copy(model, edit rng)
  expect is_copy(land, model) and is_copy(tossed(land, edit rng), model)
}

test "the model cut in two isn't a pair of twins" {
  order = Order(7, :twins)
  by_column = cells_of(order.model_land).map(column_of).sorted()
  middle = by_column[by_column.size / 2]
  halves = mask_where(cell => order.model_land[cell] and column_of(cell) != middle)
  expect order.inspect(halves).unmet.has(:no_copy)
}

test "the model's halves are a copy when they're set well apart, and at a smaller size too" {
  order = Order(2, :twins)
  halves = pulled_apart(order.model_land, x => if x < 80 { -6 } else { 6 })
  expect area(halves) == 2189
  expect order.judge(halves) == :refused(:no_copy)
  expect order.judge(resized(halves, 0.8)) == :refused(:no_copy)
}

test "the model in three slices isn't three islets" {
  order = Order(2, :three_islets)
  slices = pulled_apart(order.model_land, x => if x < 70 { -12 } else if x < 90 { 0 } else { 12 })
  expect order.judge(slices) == :refused(:no_copy)
}

test "plain round islets are scored" {
  twins = discs([(40, 60, 19), (120, 60, 19)])
  expect Order(2, :twins).judge(twins) is :scored(score)
    and (score.built_area, score.per_mille(), score.seal()) == (2258, 32, some(:silver))

  islets = discs([(35, 35, 16), (120, 35, 16), (80, 90, 16)])
  expect Order(3, :three_islets).judge(islets) is :scored(score)
    and (score.built_area, score.per_mille(), score.seal()) == (2391, 32, some(:silver))
}

test "round islets aren't a copy of any of the first hundred charts" {
  set_time_limit(120s)
  model = Order(each(1..=100), :twins).model_land
  expect not is_copy(discs([(40, 60, 19), (120, 60, 19)]), model)
  expect not is_copy(discs([(35, 35, 16), (120, 35, 16), (80, 90, 16)]), model)
}

test "every commission has the term against copies" {
  order = Order(12, each(Commission.all))
  expect order.inspect(order.model_land).unmet.has(:no_copy)
}

// These models are so thin that a tracing slips off them if it's five degrees out.
test "a tracing is a copy at whatever angle it's been turned" {
  order = Order(each(292, 1976, 2985), :ring)
  for degrees in [2.5, 5.0, 45.0, 93.75, 355.0] {
    tracing = turned(order.model_land, degrees)
    expect order.inspect(tracing).unmet.has(:no_copy)
    expect likeness(tracing, order.model_land) > 0.9
  }
}

test "the whole model with a thin spit added is a copy" {
  order = Order(61, :compass_rose)
  expect order.judge(with_spit(order.model_land, 225.0, 100.0)) == :refused(:no_copy)
}

test "a tracing with a loop added is a copy at any size, wherever it's put" {
  order = Order(3, :ring)
  land = land_after_all(looped_tracing(), :fine)
  expect area(land) == 2313 and cells_of(land).count(cell => order.model_land[cell]) == 2000
  altered = each(
    land,
    pulled_apart(land, _ => 30),
    mirrored(land),
    turned(land, 180.0),
    resized(land, each(0.8, 0.97, 1.03, 1.12)),
  )

  // At 1.03 the lagoon happens to come out as a puddle, and that's named first.
  expect order.inspect(altered).unmet.has(:no_copy)
  expect order.judge(altered) is :refused(:no_copy | :wide_lagoons)
}

test "no tracing earns a seal by growing a spit, whichever way it points and however it's turned" {
  set_time_limit(120s)
  var rng = random.new(each(1..=60))
  model = Order(1 + rng.below(chart_count), :ring).model_land
  direction = 360.0 * rng.float()

  // The longest spit that would still leave a bronze seal.
  var length = 80.0
  while 100 * area(with_spit(model, direction, length)) > 112 * area(model) { length -= 4.0 }
  expect is_copy(turned(with_spit(model, direction, length), 360.0 * rng.float()), model)
}

test "a tracing is a copy at any size, however it's cut up and wherever the pieces are put" {
  set_time_limit(120s)
  var rng = random.new(each(1..=60))
  order = Order(1 + rng.below(chart_count), :twins)
  var land: Mask? = none
  while land is none {
    tracing = resized(order.model_land, 0.6 + 0.5 * rng.float())
    land = strewn(cut_up(tracing, 2 + rng.below(4), edit rng), edit rng)
  }

  expect land is some(pieces) and order.inspect(pieces).unmet.has(:no_copy)
}
