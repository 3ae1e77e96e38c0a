import random
import ./commission { Commission }
import ./order { Order, chart_count }
import ./shapes {
  crescent, discs, disguised, example, is_in_letter, resized, shape, sketch, tossed,
}

// Otherwise "Not a copy" would turn on and off as the land neared the size that's wanted.
test "likeness doesn't follow the size of the land or of the model" {
  model_percent = each(60, 80, 100, 125)
  radius = each(20, 30, 40, 50)
  model = shape((x, y) => is_in_letter(100 * x / model_percent, 100 * y / model_percent))
  land = discs([(80, 60, radius)], holes: [(80 + radius / 2, 60, radius * 4 / 5)])
  expect likeness(land, model).is_near(likeness(crescent(), shape(is_in_letter)), 0.02)
}

test "nor does it for land of a few cells" {
  model = Order(each(2, 3, 7), :ring).model_land
  lines = each(["#"], ["###"], ["#..", "#..", "###"], [".#.", "###", ".#."], ["###", "#.#", "###"])
  speck = sketch(lines, left: 80, top: 60)
  expect likeness(speck, model).is_near(likeness(resized(speck, 18.0), model), 0.02)
}

// Tries the land both ways up, at every slide by whole cells, after each turn of so many degrees.
fn best_fit(land: Mask, model: Mask, degrees: Int) -> F64 {
  scale = (F64(area(model)) / F64(area(land))).sqrt()
  (cells, ground) = (cells_of(land), runs_of(cells_of(model)))
  var most = 0
  for flip in [1.0, -1.0] {
    for turn in 0..360 / degrees {
      angle = math.tau * F64(turn * degrees) / 360.0
      (cos, sin) = (scale * angle.cos(), scale * angle.sin())
      laid = cells.map(cell => {
        (x, y) = (flip * F64(column_of(cell)), F64(row_of(cell)))
        ((x * cos - y * sin).round().to_int_clamped(), (x * sin + y * cos).round().to_int_clamped())
      })

      (east, south) = (laid.map(at => at.0).max() else 0, laid.map(at => at.1).max() else 0)
      width = east - (laid.map(at => at.0).min() else 0) + 161
      height = south - (laid.map(at => at.1).min() else 0) + 120

      // For each slide, how many more cells are on the model than for the one just west of it.
      var gains = List.filled(width * height, 0)
      for (x, y) in laid {
        for run in ground {
          start = (run.row + south - y) * width + east - x
          gains[start + run.from] += 1
          gains[start + run.to] -= 1
        }
      }

      var count = 0
      for gain in gains {
        count += gain
        most = max(most, count)
      }
    }
  }

  F64(most) / F64(cells.size)
}

// A disguised tracing, another chart's island, or a plain shape.
fn any_land(model: Mask, edit rng: random.Rng) -> Mask {
  land = match rng.below(3) {
    0 => disguised(model, edit rng)
    1 => Order(1 + rng.below(chart_count), :ring).model_land
    else => example(Commission.all[rng.below(Commission.all.size)])
  }

  tossed(land, edit rng)
}

test "the search falls only a little short of one that tries every place" {
  set_time_limit(120s)
  var rng = random.new(each(1..=30))
  model = Order(1 + rng.below(chart_count), :ring).model_land
  land = any_land(model, edit rng)

  // The search also turns and slides by less than that, which can gain it a little.
  slow = best_fit(land, model, 3)
  expect slow - 0.015 <= likeness(land, model) <= slow + 0.03
}
