import ./shapes { shape, sketch }

fn sizes(mask: Mask, joining: Joining) -> List<Int> {
  regions(mask, joining).map(region => region.size)
}

test "an empty chart has no regions, and a full one has one" {
  expect sizes(shape((_, _) => false), :sides) == []
  expect sizes(shape((_, _) => true), :sides) == [19_200]
}

test "cells that meet at a corner are joined only when that's asked for" {
  steps = sketch(["##.", "..#"])
  expect sizes(steps, :sides) == [2, 1]
  expect sizes(steps, :sides_and_corners) == [3]
}

test "a region doesn't wrap round from the east edge to the west" {
  expect sizes(shape((x, _) => x == 0 or x == 159), :sides_and_corners) == [120, 120]
}
