import crc
import random
import ./grid { cell_at, cells_of, column_of, mask_where }
import ./shapes {
  carved, cut_up, discs, example, mirrored, pulled_apart, resized, shape, strewn, turned, with_spit,
}
import ./strokes { land_after_all, looped_tracing }
import ./survey { coast_ratio }

test "a model is one ragged island, which no honest shape is taken for a copy of" {
  order = Order(each(1..=25), :ring)
  found = survey(order.model_land)
  expect found.islands.size == 1 and found.lagoons == []
  expect 1000 <= found.area <= 5000
  expect coast_ratio(found.coast, found.area) > 1.3
  for commission in Commission.all { expect not is_copy(example(commission), order.model_land) }
}

test "a chart's number decides its model" {
  expect Order(7, :ring).model == Order(7, :twins).model
  expect Order(7, :ring).model != Order(8, :ring).model
}

// A checksum of every cell of these charts' models.
fn fingerprint(numbers: [ChartNumber]) -> u32 {
  cells = numbers.flat_map(number => Order(number, :ring).model_land)
  crc.crc32(0, cells.map(is_dry => if is_dry { u8(1) } else { u8(0) }))
}

// Links that have been sent and logbooks that have been saved name these islands by number. So if
// either of the next two tests fails, undo the change, and don't write in the new checksums. Most
// charts pass over an island that would suit a commission, so even a change to a term can do it.
test "a chart is the island that it has always been" {
  expect fingerprint([1]) == 0x444ee540   // Its first island is too small.
  expect fingerprint([2]) == 0xfd44d238   // Its first would pass as a crescent.
  expect fingerprint([7]) == 0xae6da37f   // Its first would pass as a serpent.
  expect fingerprint([42]) == 0x3da1b451  // Its first would pass as a compass rose.
  expect fingerprint([12]) == 0x52556f97  // Its first is kept.
  expect fingerprint([9]) == 0x93cc0090   // It's kept, though it has three deep bays.
  expect fingerprint([43]) == 0x338364c7  // So is this, which is a voyage's leg.
  expect fingerprint([999_999]) == 0xcee8fad9
}

test "so are a hundred charts from all over the range" {
  set_time_limit(120s)
  expect fingerprint(List.filled_by(100, i => 9973 * (i + 1))) == 0x811df86b
}

test "islands are checked first, then lagoons, and only then size" {
  order = Order(7, :ring)
  expect order.judge(discs([])) == :refused(:islands)
  expect order.judge(example(:twins)) == :refused(:islands)
  expect order.judge(example(:crescent)) == :refused(:lagoons)

  frame = shape((x, y) => 10 <= x < 70 and 10 <= y < 60 and not (20 <= x < 60 and 20 <= y < 50))
  expect order.judge(frame) is :scored(score) and score.built_area == 60 * 50 - 40 * 30
}

// The land's area, and then its bays' from the smallest up.
fn measures(land: Mask) -> List<Int> {
  found = survey(land)
  [Int(found.area)] + found.bays.map(bay => Int(bay.size)).sorted()
}

fn mark(verdict: Verdict) -> Text {
  :scored(score) = verdict else return "refused"
  "{score.per_mille()} {score.seal()?.name else "none"}"
}

test "a Y is scored as a trefoil" {
  expect measures(example(:trefoil)) == [2190, 753, 771, 772]
  expect mark(Order(2, :trefoil).judge(example(:trefoil))) == "1 gold"
}

test "a trefoil's third bay has to be deep, and a shallow fourth does no harm" {
  order = Order(2, :trefoil)
  just_deep =
    carved([(34, 18), (125, 22), (81, 98)], [(80, 12, 500), (50, 62, 450), (110, 64, 200)])
  expect measures(just_deep) == [2400, 200, 450, 500]
    and mark(order.judge(just_deep)) == "97 bronze"

  shallow = carved([(33, 22), (125, 20), (81, 98)], [(80, 12, 500), (50, 64, 450), (110, 63, 199)])
  expect measures(shallow) == [2400, 199, 450, 500] and order.judge(shallow) == :refused(:bays)
  expect order.commission.deep_bays(survey(shallow)).size == 2

  with_fourth = carved(
    [(78, 16), (123, 58), (81, 103), (37, 60)],
    [(54, 35, 500), (105, 84, 450), (104, 34, 200), (56, 85, 199)],
  )

  expect measures(with_fourth) == [2400, 199, 200, 450, 500]
  expect mark(order.judge(with_fourth)) == "97 bronze"
}

test "a cross is no trefoil, but is scored as a compass rose" {
  cross = carved(
    [(78, 9), (128, 62), (82, 108), (30, 58)],
    [(51, 31, 599), (109, 31, 599), (51, 89, 632), (109, 89, 665)],
  )

  expect measures(cross) == [2374, 599, 599, 632, 665]
  var order = Order(3, :trefoil)
  expect order.judge(cross) == :refused(:bays)
    and order.commission.deep_bays(survey(cross)).size == 4
  order.change_commission(:compass_rose)
  expect mark(order.judge(cross)) == "25 silver"
}

test "a trefoil is checked for islands, then lagoons, then bays, and then for being a copy" {
  order = Order(3, :trefoil)
  var land = example(:trefoil)
  land[cell_at(80, 48)] = false
  expect order.judge(land) == :refused(:lagoons) and lagoons_of(land) == [[cell_at(80, 48)]]
  land[cell_at(80, 22)] = true
  expect order.judge(land) == :refused(:islands)
  expect order.inspect(example(:two_atolls)).unmet == [:islands, :lagoons, :bays]
  expect order.inspect(order.model_land).unmet == [:bays, :no_copy]
}

test "a model that has three deep bays is no trefoil, as it stands or turned" {
  order = Order(each(9, 14, 43), :trefoil)
  expect order.inspect(order.model_land).unmet == [:no_copy]
  expect order.judge(turned(order.model_land, 180.0)) == :refused(:no_copy)
  expect order.judge(example(:trefoil)) is :scored(_)
}

test "the model cut in two isn't a pair of twins" {
  order = Order(7, :twins)
  by_column = cells_of(order.model_land).map(column_of).sorted()
  middle = by_column[by_column.size / 2]
  halves = mask_where(cell => order.model_land[cell] and column_of(cell) != middle)
  expect order.inspect(halves).unmet.has(:no_copy)
}

test "the model's halves are a copy when they're set well apart, and at a smaller size too" {
  order = Order(2, :twins)
  halves = pulled_apart(order.model_land, x => if x < 80 { -6 } else { 6 })
  expect area(halves) == 2189
  expect order.judge(halves) == :refused(:no_copy)
  expect order.judge(resized(halves, 0.8)) == :refused(:no_copy)
}

test "the model in three slices isn't three islets" {
  order = Order(2, :three_islets)
  slices = pulled_apart(order.model_land, x => if x < 70 { -12 } else if x < 90 { 0 } else { 12 })
  expect order.judge(slices) == :refused(:no_copy)
}

test "plain round islets are scored" {
  twins = discs([(40, 60, 19), (120, 60, 19)])
  expect Order(2, :twins).judge(twins) is :scored(score)
    and (score.built_area, score.per_mille(), score.seal()) == (2258, 32, some(:silver))

  islets = discs([(35, 35, 16), (120, 35, 16), (80, 90, 16)])
  expect Order(3, :three_islets).judge(islets) is :scored(score)
    and (score.built_area, score.per_mille(), score.seal()) == (2391, 32, some(:silver))
}

test "round islets aren't a copy of any of the first hundred charts" {
  set_time_limit(120s)
  model = Order(each(1..=100), :twins).model_land
  expect not is_copy(discs([(40, 60, 19), (120, 60, 19)]), model)
  expect not is_copy(discs([(35, 35, 16), (120, 35, 16), (80, 90, 16)]), model)
}

test "every commission has the term against copies" {
  order = Order(12, each(Commission.all))
  expect order.inspect(order.model_land).unmet.has(:no_copy)
}

// These models are so thin that a tracing slips off them if it's five degrees out.
test "a tracing is a copy at whatever angle it's been turned" {
  order = Order(each(292, 1976, 2985), :ring)
  for degrees in [2.5, 5.0, 45.0, 93.75, 355.0] {
    tracing = turned(order.model_land, degrees)
    expect order.inspect(tracing).unmet.has(:no_copy)
    expect likeness(tracing, order.model_land) > 0.9
  }
}

test "the whole model with a thin spit added is a copy" {
  order = Order(61, :compass_rose)
  expect order.judge(with_spit(order.model_land, 225.0, 100.0)) == :refused(:no_copy)
}

test "a tracing with a loop added is a copy at any size, wherever it's put" {
  order = Order(3, :ring)
  land = land_after_all(looped_tracing(), :fine)
  expect area(land) == 2313 and cells_of(land).count(cell => order.model_land[cell]) == 2000
  altered = each(
    land,
    pulled_apart(land, _ => 30),
    mirrored(land),
    turned(land, 180.0),
    resized(land, each(0.8, 0.97, 1.03, 1.12)),
  )

  // At 1.03 the lagoon happens to come out as a puddle, and that's named first.
  expect order.inspect(altered).unmet.has(:no_copy)
  expect order.judge(altered) is :refused(:no_copy | :wide_lagoons)
}

test "no tracing earns a seal by growing a spit, whichever way it points and however it's turned" {
  set_time_limit(120s)
  var rng = random.new(each(1..=60))
  model = Order(1 + rng.below(chart_count), :ring).model_land
  direction = 360.0 * rng.float()

  // The longest spit that would still leave a bronze seal.
  var length = 80.0
  while 100 * area(with_spit(model, direction, length)) > 112 * area(model) { length -= 4.0 }
  expect is_copy(turned(with_spit(model, direction, length), 360.0 * rng.float()), model)
}

test "a tracing is a copy at any size, however it's cut up and wherever the pieces are put" {
  set_time_limit(120s)
  var rng = random.new(each(1..=60))
  order = Order(1 + rng.below(chart_count), :twins)
  var land: Mask? = none
  while land is none {
    tracing = resized(order.model_land, 0.6 + 0.5 * rng.float())
    land = strewn(cut_up(tracing, 2 + rng.below(4), edit rng), edit rng)
  }

  expect land is some(pieces) and order.inspect(pieces).unmet.has(:no_copy)
}
