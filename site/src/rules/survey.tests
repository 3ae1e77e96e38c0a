import ./grid { cell_at }
import ./shapes { crescent, discs, has_bit, ring, shape, sketch }

fn counts(land: Mask) -> (Int, Int, Int) {
  found = survey(land)
  (found.islands.size, found.lagoons.size, found.bays.size)
}

test "open water has nothing to measure" {
  expect survey(sketch([])) == Survey { area: 0, coast: 0, islands: [], lagoons: [], bays: [] }
}

test "a lagoon adds to the coast and not to the area" {
  found = survey(sketch(["####", "#..#", "####"]))
  expect (found.area, found.coast) == (10, 14 + 6)
  expect found.lagoons.map(lagoon => lagoon.size) == [2]
}

test "water doesn't leak between cells that meet at a corner" {
  expect counts(sketch([".#.", "#.#", ".#."])) == (1, 1, 0)
}

test "an islet in a lagoon is an island of its own" {
  moat = sketch(["#####", "#...#", "#.#.#", "#...#", "#####"])
  expect counts(moat) == (2, 1, 0) and survey(moat).area == 17
}

test "a gap in a ring turns its lagoon into a bay" {
  found = survey(sketch(["####", "#...", "####"]))
  expect found.lagoons == [] and found.bays.map(bay => bay.size) == [3]
}

test "each hollow in the outer coast is a bay" {
  expect counts(discs([(80, 60, 30)])) == (1, 0, 0)
  expect counts(discs([(80, 60, 30)], holes: [(110, 60, 8)])) == (1, 0, 1)
  expect counts(crescent()) == (1, 0, 1)
  expect counts(ring()) == (1, 1, 0)
  expect counts(sketch(["####", "#...", "####", "...#", "####"])) == (1, 0, 2)
  expect counts(sketch(["####"])) == (1, 0, 0)
}

test "a round island has a coast ratio of one at any size" {
  for radius in [20, 50] {
    found = survey(discs([(80, 60, radius)]))
    expect coast_ratio(found.coast, found.area).is_near(1.0, 0.03)
  }
}

// Euler's formula gets islands minus lagoons from the corners, sides and cells, with no flooding.
test "islands and lagoons agree with Euler's formula" (bits: [u8; 8]) {
  var corners = Set<(Int, Int)>(), sides = Set<(Int, Int)>(), cells = 0
  for y in 0..8 {
    for x in 0..8 {
      if not has_bit(bits, x, y) { continue }
      cells += 1
      for (dx, dy) in [(0, 0), (0, 1), (1, 0), (1, 1)] { corners.add((x + dx, y + dy)) }
      for (dx, dy) in [(1, 0), (0, 1), (2, 1), (1, 2)] { sides.add((2 * x + dx, 2 * y + dy)) }
    }
  }

  found = survey(shape((x, y) => has_bit(bits, x - 5, y - 5)))
  expect found.area == cells and found.coast == 2 * sides.size - 4 * cells
  expect found.islands.size - found.lagoons.size == corners.size - sides.size + cells
}

// A point is inside the rope unless there's some direction in which it lies beyond all the land.
// In a picture that's eight cells square, these directions are all that a side of it can face.
fn is_roped_in(x: Int, y: Int, dry: [(Int, Int)]) -> Bool {
  for east in -7..=7 {
    for south in -7..=7 {
      if dry.all(((a, b)) => east * a + south * b < east * x + south * y) { return false }
    }
  }

  true
}

fn expect_plain_bays(bits: [u8; 8]) {
  points = List.filled_by(64, i => (i % 8, i / 8))
  dry = points.filter(((x, y)) => has_bit(bits, x, y))
  found = survey(shape((x, y) => has_bit(bits, x - 5, y - 5)))
  sheltered = points
    .filter(((x, y)) => not has_bit(bits, x, y) and is_roped_in(x, y, dry))
    .map(((x, y)) => cell_at(x + 5, y + 5))
    .filter(cell => not found.lagoons.any(lagoon => lagoon.has(cell)))
  expect found.bays.flat_map(bay => bay).sorted() == sheltered
}

test "the bays are the open water that a slow search finds inside the rope" (bits: [u8; 8]) {
  expect_plain_bays(bits)
}

test "that holds for land that's all on one line, too" {
  expect_plain_bays([0, 0, 0b0010_0100, 0, 0, 0, 0, 0])
  expect_plain_bays([0, 4, 0, 0, 4, 0, 0, 0])
  expect_plain_bays([0, 2, 0, 0, 16, 0, 0, 0])
  expect_plain_bays([0, 0, 8, 0, 0, 0, 0, 0])
}

test "two bays that meet at a corner, with land on both sides of it, are still two" {
  expect counts(sketch(["####", "..#.", ".#..", "####"])) == (1, 0, 2)
}

test "an anchor goes in the middle of a bay's widest water" {
  pool_and_creek =
    sketch(["########################################", "#####", "#####", "#####", "#####"])
  expect mooring(cells_of(pool_and_creek)) == cell_at(12, 12)
  expect mooring(cells_of(sketch(["#######"]))) == cell_at(13, 10)
}
