import ./grid { cell_at }
import ./shapes { sketch }

test "a shortage stays at the model's west end, and a surplus at the new land's east end" {
  (long, short) = (sketch(["####"]), sketch(["###"]))
  expect Pour(long, short).left_over() == [cell_at(10, 10)]
  expect Pour(short, long).unfilled() == [cell_at(13, 10)]
}

test "nothing has left at the start, and everything has landed at the end" {
  pour = Pour(sketch(["#########"]), sketch(["#######"]))
  expect pour.departed(0.0) == 0 and pour.arrived(1.0) == 7
  expect (pour.departed(0.5), pour.arrived(0.5)) == (5, 3)
  expect 0.0 < pour.flown(4, 0.5) < pour.flown(3, 0.5) < 1.0
}
