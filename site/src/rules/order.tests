import ./grid { cells_of, column_of, mask_where }
import ./shapes { discs, example, shape }
import ./survey { coast_ratio }

test "a model is one ragged island, which no honest shape is taken for a copy of" {
  order = Order(each(1..=25), :ring)
  found = survey(order.model_land)
  expect found.islands.size == 1 and found.lagoons == []
  expect 1000 <= found.area <= 5000
  expect coast_ratio(found.coast, found.area) > 1.3
  for commission in Commission.all { expect not is_copy(example(commission), order.model_land) }
}

test "a chart's number decides its model" {
  expect Order(7, :ring).model == Order(7, :twins).model
  expect Order(7, :ring).model != Order(8, :ring).model
}

test "islands are checked first, then lagoons, and only then size" {
  order = Order(7, :ring)
  expect order.judge(discs([])) == :refused(:islands)
  expect order.judge(example(:twins)) == :refused(:islands)
  expect order.judge(example(:crescent)) == :refused(:lagoons)

  frame = shape((x, y) => 10 <= x < 70 and 10 <= y < 60 and not (20 <= x < 60 and 20 <= y < 50))
  expect order.judge(frame) is :scored(score) and score.built_area == 60 * 50 - 40 * 30
}

test "the model cut in two isn't a pair of twins" {
  order = Order(7, :twins)
  by_column = cells_of(order.model_land).map(column_of).sorted()
  middle = by_column[by_column.size / 2]
  halves = mask_where(cell => order.model_land[cell] and column_of(cell) != middle)
  expect order.inspect(halves).unmet.has(:no_copy)
}
