import ./grid { cells_of }
import ./shapes { discs, has_bit, shape }

type Slide = Int where -9 <= it <= 9

fn picture(bits: [u8; 8]) -> List<Run> { runs_of(cells_of(shape((x, y) => has_bit(bits, x, y)))) }

test "covering takes just the cells that lie underneath, and each only once" (
  ground: [u8; 8],
  pieces: [([u8; 8], Slide, Slide); 3],
) {
  var bare = Bare.of(picture(ground))
  var left = cells_of(shape((x, y) => has_bit(ground, x, y)))
  for (bits, east, south) in pieces {
    expect bare.size() == left.size
    left.retain(cell => not has_bit(bits, column_of(cell) - east, row_of(cell) - south))
    expect bare.count_under(picture(bits), east, south) == bare.size() - left.size
    bare.cover(picture(bits), east, south)
  }

  expect bare.size() == left.size
}

test "scaled shapes have the area that was asked for, to within 1%, and keep their shares" {
  (radius, area) = (each(4..=30), each(1700, 2189, 4600))
  islands = [(40, 60, radius), (120, 50, radius * 2 / 3)].map(disc => cells_of(discs([disc])))
  sizes = scaled_to(area, islands.map(cells => runs_of(cells))).map(runs => size_of(runs))
  expect 100 * (sizes.sum() - area).abs() <= area
  share = F64(islands[0].size) / F64(islands[0].size + islands[1].size)
  expect (F64(sizes[0]) / F64(area)).is_near(share, 0.015)
}
