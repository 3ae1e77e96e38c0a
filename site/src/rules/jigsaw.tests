import random
import ./grid { Cell, Column, Row, area, cell_at, columns, mask_where, rows }
import ./order { Order, chart_count }
import ./shapes { cut_up, discs, resized, shape }
import ./survey { islands_of }

fn coverage_by(land: Mask, model: Mask) -> F64 { coverage(islands_of(land), model) }

test "a cell that's covered twice counts once" {
  // Both squares fit the frying pan, and neither covers more than 80 cells of its handle.
  model = shape((x, y) => (10 <= x < 30 and 10 <= y < 30) or (30 <= x < 130 and 10 <= y < 14))
  squares = shape((x, y) => (10 <= x < 30 or 90 <= x < 110) and 60 <= y < 80)
  expect coverage_by(squares, model) == (400.0 + 80.0) / 800.0
}

test "islands aren't turned" {
  model = shape((x, y) => 30 <= x < 130 and 50 <= y < 60)
  lying = shape((x, y) => 10 <= x < 60 and (10 <= y < 20 or 90 <= y < 100))
  standing = shape((x, y) => 10 <= y < 60 and (10 <= x < 20 or 90 <= x < 100))
  expect coverage_by(lying, model) > 0.98 and coverage_by(standing, model) == 0.2
}

test "the smallest, thinnest and most scattered land can be measured" {
  model = Order(12, :twins).model_land
  expect coverage([], model) == 0.0
  expect 0.6 < coverage_by(shape((x, y) => y == 1 and (x == 1 or x == 158)), model) < 0.9
  expect coverage_by(shape((x, y) => 0 < x < 159 and (y == 1 or y == 118)), model) < 0.3
  expect coverage_by(shape((x, y) => x % 4 == 1 and y % 4 == 1), model) > 0.5
}

// Otherwise "Not a copy" would turn on and off as the land neared the size that's wanted.
test "coverage doesn't follow the size of the land or of the model" {
  model = Order(each(2, 3, 10, 12), :twins).model_land
  islets = discs([(45, 45, 18), (105, 45, 16), (80, 85, 14)])
  usual = coverage_by(islets, model)
  for scale in [0.6, 0.8, 0.95, 1.05, 1.3] {
    expect coverage_by(resized(islets, scale), model).is_near(usual, 0.02)
    expect coverage_by(islets, resized(model, min(scale, 1.05))).is_near(usual, 0.02)
  }
}

// The model's cells that an island lies on, for each slide that puts most of it there.
fn landings(island: Region, model: Mask) -> List<List<Cell>> {
  var found = List<List<Cell>>()
  for east in -30..=30 {
    for south in -30..=30 {
      landed = island
        .filter_map(cell => {
          cell_at(try Column.of(column_of(cell) + east), try Row.of(row_of(cell) + south))
        })
        .filter(cell => model[cell])
      if 10 * landed.size >= 6 * island.size { found.push(landed) }
    }
  }

  found.sorted_by(landed => -landed.size)
}

// Tries every pair of slides that could beat the best so far.
fn most_covered(first: Region, second: Region, model: Mask) -> Int {
  var most = 0
  others = landings(second, model)
  for landed in landings(first, model) {
    taken = Set.of(landed)
    for other in others {
      if landed.size + other.size <= most { break }
      most = max(most, landed.size + other.count(cell => not taken.has(cell)))
    }
  }

  most
}

// The tracing leans, which spoils its fit but keeps its area, so that nothing has to be scaled.
test "the search never beats one that tries every slide, and falls only a little short of it" {
  set_time_limit(120s)
  var rng = random.new(each(1..=20))
  model = resized(Order(1 + rng.below(chart_count), :twins).model_land, 0.5)
  lean = rng.between(-40, 40)
  tracing =
    shape((x, y) => Column.of(x + (y - 60) * lean / 100) is some(from) and model[cell_at(from, y)])
  pieces = cut_up(tracing, 2, edit rng)
  best = F64(most_covered(pieces[0], pieces[1], model)) / F64(area(model))
  expect best - 0.02 <= coverage(pieces, model) <= best
}
