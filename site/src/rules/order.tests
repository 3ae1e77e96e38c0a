import crc
import random
import ./grid { cells_of, column_of, mask_where }
import ./shapes { cut_up, discs, example, pulled_apart, resized, shape, strewn, turned, with_spit }
import ./survey { coast_ratio }

test "a model is one ragged island, which no honest shape is taken for a copy of" {
  order = Order(each(1..=25), :ring)
  found = survey(order.model_land)
  expect found.islands.size == 1 and found.lagoons == []
  expect 1000 <= found.area <= 5000
  expect coast_ratio(found.coast, found.area) > 1.3
  for commission in Commission.all { expect not is_copy(example(commission), order.model_land) }
}

test "a chart's number decides its model" {
  expect Order(7, :ring).model == Order(7, :twins).model
  expect Order(7, :ring).model != Order(8, :ring).model
}

// A checksum of every cell of these charts' models.
fn fingerprint(numbers: [ChartNumber]) -> u32 {
  cells = numbers.flat_map(number => Order(number, :ring).model_land)
  crc.crc32(0, cells.map(is_dry => if is_dry { u8(1) } else { u8(0) }))
}

// Links that have been sent and logbooks that have been saved name these islands by number. So if
// either of the next two tests fails, undo the change, and don't write in the new checksums. Most
// charts pass over an island that would suit a commission, so even a change to a term can do it.
test "a chart is the island that it has always been" {
  expect fingerprint([1]) == 0x444ee540   // Its first island is too small.
  expect fingerprint([2]) == 0xfd44d238   // Its first would pass as a crescent.
  expect fingerprint([7]) == 0xae6da37f   // Its first would pass as a serpent.
  expect fingerprint([42]) == 0x3da1b451  // Its first would pass as a compass rose.
  expect fingerprint([12]) == 0x52556f97  // Its first is kept.
  expect fingerprint([9]) == 0x93cc0090   // It's kept, though it has three deep bays.
  expect fingerprint([43]) == 0x338364c7  // So is this, which is a voyage's leg.
  expect fingerprint([999_999]) == 0xcee8fad9
}

test "so are a hundred charts from all over the range" {
  set_time_limit(120s)
  expect fingerprint(List.filled_by(100, i => 9973 * (i + 1))) == 0x811df86b
}

test "islands are checked first, then lagoons, and only then size" {
  order = Order(7, :ring)
  expect order.judge(discs([])) == :refused(:islands)
  expect order.judge(example(:twins)) == :refused(:islands)
  expect order.judge(example(:crescent)) == :refused(:lagoons)

  frame = shape((x, y) => 10 <= x < 70 and 10 <= y < 60 and not (20 <= x < 60 and 20 <= y < 50))
  expect order.judge(frame) is :scored(score) and score.built_area == 60 * 50 - 40 * 30
}

test "the model cut in two isn't a pair of twins" {
  order = Order(7, :twins)
  by_column = cells_of(order.model_land).map(column_of).sorted()
  middle = by_column[by_column.size / 2]
  halves = mask_where(cell => order.model_land[cell] and column_of(cell) != middle)
  expect order.inspect(halves).unmet.has(:no_copy)
}

test "the model's halves are a copy when they're set well apart, and at a smaller size too" {
  order = Order(2, :twins)
  halves = pulled_apart(order.model_land, x => if x < 80 { -6 } else { 6 })
  expect area(halves) == 2189
  expect order.judge(halves) == :refused(:no_copy)
  expect order.judge(resized(halves, 0.8)) == :refused(:no_copy)
}

test "the model in three slices isn't three islets" {
  order = Order(2, :three_islets)
  slices = pulled_apart(order.model_land, x => if x < 70 { -12 } else if x < 90 { 0 } else { 12 })
  expect order.judge(slices) == :refused(:no_copy)
}

test "plain round islets are scored" {
  twins = discs([(40, 60, 19), (120, 60, 19)])
  expect Order(2, :twins).judge(twins) is :scored(score)
    and (score.built_area, score.per_mille(), score.seal()) == (2258, 32, some(:silver))

  islets = discs([(35, 35, 16), (120, 35, 16), (80, 90, 16)])
  expect Order(3, :three_islets).judge(islets) is :scored(score)
    and (score.built_area, score.per_mille(), score.seal()) == (2391, 32, some(:silver))
}

test "round islets aren't a copy of any of the first hundred charts" {
  set_time_limit(120s)
  model = Order(each(1..=100), :twins).model_land
  expect not is_copy(discs([(40, 60, 19), (120, 60, 19)]), model)
  expect not is_copy(discs([(35, 35, 16), (120, 35, 16), (80, 90, 16)]), model)
}

test "every commission has the term against copies" {
  order = Order(12, each(Commission.all))
  expect order.inspect(order.model_land).unmet.has(:no_copy)
}

// These models are so thin that a tracing slips off them if it's five degrees out.
test "a tracing is a copy at whatever angle it's been turned" {
  order = Order(each(292, 1976, 2985), :ring)
  for degrees in [2.5, 5.0, 45.0, 93.75, 355.0] {
    tracing = turned(order.model_land, degrees)
    expect order.inspect(tracing).unmet.has(:no_copy)
    expect likeness(tracing, order.model_land) > 0.9
  }
}

test "the whole model with a thin spit added is a copy" {
  order = Order(61, :compass_rose)
  expect order.judge(with_spit(order.model_land, 225.0, 100.0)) == :refused(:no_copy)
}

test "no tracing earns a seal by growing a spit, whichever way it points and however it's turned" {
  set_time_limit(120s)
  var rng = random.new(each(1..=60))
  model = Order(1 + rng.below(chart_count), :ring).model_land
  direction = 360.0 * rng.float()

  // The longest spit that would still leave a bronze seal.
  var length = 80.0
  while 100 * area(with_spit(model, direction, length)) > 112 * area(model) { length -= 4.0 }
  expect is_copy(turned(with_spit(model, direction, length), 360.0 * rng.float()), model)
}

test "a tracing is a copy at any size, however it's cut up and wherever the pieces are put" {
  set_time_limit(120s)
  var rng = random.new(each(1..=60))
  order = Order(1 + rng.below(chart_count), :twins)
  var land: Mask? = none
  while land is none {
    tracing = resized(order.model_land, 0.6 + 0.5 * rng.float())
    land = strewn(cut_up(tracing, 2 + rng.below(4), edit rng), edit rng)
  }

  expect land is some(pieces) and order.inspect(pieces).unmet.has(:no_copy)
}
