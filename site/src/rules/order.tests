import crc
import ./grid { cell_at }
import ./shapes { carved, discs, example, shape, turned }
import ./survey { coast_ratio }

test "a model is one ragged island, which no honest shape is taken for a copy of" {
  order = Order(each(1..=25), :ring)
  found = survey(order.model_land)
  expect found.islands.size == 1 and found.lagoons == []
  expect 1000 <= found.area <= 5000
  expect coast_ratio(found.coast, found.area) > 1.3
  for commission in Commission.all { expect not is_copy(example(commission), order.model_land) }
}

test "a chart's number decides its model" {
  expect Order(7, :ring).model == Order(7, :twins).model
  expect Order(7, :ring).model != Order(8, :ring).model
}

// A checksum of every cell of these charts' models.
fn fingerprint(numbers: [ChartNumber]) -> u32 {
  cells = numbers.flat_map(number => Order(number, :ring).model_land)
  crc.crc32(0, cells.map(is_dry => if is_dry { u8(1) } else { u8(0) }))
}

// Links that have been sent and logbooks that have been saved name these islands by number. So if
// either of the next two tests fails, undo the change, and don't write in the new checksums. Most
// charts pass over an island that would suit a commission, so even a change to a term can do it.
test "a chart is the island that it has always been" {
  expect fingerprint([1]) == 0x444ee540   // Its first island is too small.
  expect fingerprint([2]) == 0xfd44d238   // Its first would pass as a crescent.
  expect fingerprint([7]) == 0xae6da37f   // Its first would pass as a serpent.
  expect fingerprint([42]) == 0x3da1b451  // Its first would pass as a compass rose.
  expect fingerprint([12]) == 0x52556f97  // Its first is kept.
  expect fingerprint([9]) == 0x93cc0090   // It's kept, though it has three deep bays.
  expect fingerprint([43]) == 0x338364c7  // So is this, which is a voyage's leg.
  expect fingerprint([999_999]) == 0xcee8fad9
}

test "so are a hundred charts from all over the range" {
  set_time_limit(120s)
  expect fingerprint(List.filled_by(100, i => 9973 * (i + 1))) == 0x811df86b
}

test "islands are checked first, then lagoons, and only then size" {
  order = Order(7, :ring)
  expect order.judge(discs([])) == :refused(:islands)
  expect order.judge(example(:twins)) == :refused(:islands)
  expect order.judge(example(:crescent)) == :refused(:lagoons)

  frame = shape((x, y) => 10 <= x < 70 and 10 <= y < 60 and not (20 <= x < 60 and 20 <= y < 50))
  expect order.judge(frame) is :scored(score) and score.built_area == 60 * 50 - 40 * 30
}

// The land's area, and then its bays' from the smallest up.
fn measures(land: Mask) -> List<Int> {
  found = survey(land)
  [Int(found.area)] + found.bays.map(bay => Int(bay.size)).sorted()
}

fn mark(judgment: Judgment) -> Text {
  :scored(score) = judgment else return "refused"
  "{score.per_mille()} {score.seal()?.name else "none"}"
}

test "a Y is scored as a trefoil" {
  expect measures(example(:trefoil)) == [2190, 753, 771, 772]
  expect mark(Order(2, :trefoil).judge(example(:trefoil))) == "1 gold"
}

test "a trefoil's third bay has to be deep, and a shallow fourth does no harm" {
  order = Order(2, :trefoil)
  just_deep =
    carved([(34, 18), (125, 22), (81, 98)], [(80, 12, 500), (50, 62, 450), (110, 64, 200)])
  expect measures(just_deep) == [2400, 200, 450, 500]
    and mark(order.judge(just_deep)) == "97 bronze"

  shallow = carved([(33, 22), (125, 20), (81, 98)], [(80, 12, 500), (50, 64, 450), (110, 63, 199)])
  expect measures(shallow) == [2400, 199, 450, 500] and order.judge(shallow) == :refused(:bays)
  expect order.commission.deep_bays(survey(shallow)).size == 2

  with_fourth = carved(
    [(78, 16), (123, 58), (81, 103), (37, 60)],
    [(54, 35, 500), (105, 84, 450), (104, 34, 200), (56, 85, 199)],
  )

  expect measures(with_fourth) == [2400, 199, 200, 450, 500]
  expect mark(order.judge(with_fourth)) == "97 bronze"
}

test "a cross is no trefoil, but is scored as a compass rose" {
  cross = carved(
    [(78, 9), (128, 62), (82, 108), (30, 58)],
    [(51, 31, 599), (109, 31, 599), (51, 89, 632), (109, 89, 665)],
  )

  expect measures(cross) == [2374, 599, 599, 632, 665]
  var order = Order(3, :trefoil)
  expect order.judge(cross) == :refused(:bays)
    and order.commission.deep_bays(survey(cross)).size == 4
  order.change_commission(:compass_rose)
  expect mark(order.judge(cross)) == "25 silver"
}

test "a trefoil is checked for islands, then lagoons, then bays, and then for being a copy" {
  order = Order(3, :trefoil)
  var land = example(:trefoil)
  land[cell_at(80, 48)] = false
  expect order.judge(land) == :refused(:lagoons) and lagoons_of(land) == [[cell_at(80, 48)]]
  land[cell_at(80, 22)] = true
  expect order.judge(land) == :refused(:islands)
  expect order.inspect(example(:two_atolls)).unmet == [:islands, :lagoons, :bays]
  expect order.inspect(order.model_land).unmet == [:bays, :no_copy]
}

test "a model that has three deep bays is no trefoil, as it stands or turned" {
  order = Order(each(9, 14, 43), :trefoil)
  expect order.inspect(order.model_land).unmet == [:no_copy]
  expect order.judge(turned(order.model_land, 180.0)) == :refused(:no_copy)
  expect order.judge(example(:trefoil)) is :scored(_)
}
