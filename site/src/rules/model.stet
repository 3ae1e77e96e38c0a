// Makes up the ragged islands on the board's charts.
import math
import random
import vectors { vec2 }
import extra/perlin
import ./grid { cell_count, column_of, columns, distance_to_edge, row_of, rows }
import ./seabed { Seabed, sea_level, summit }
import ./survey { islands_of, lagoons_of }

// The range is wide, so that spraying the same amount each time does badly.
pub const least_area = 1700
const most_area = 4600

// How quickly the ground climbs and falls from the shore.
const hill_slope = 1.9
const sea_slope = 1.7

// The shallows fade over this many cells from the shore, to a third of their height.
const shelf_width = 12

// One island with no lagoon, so that every lagoon in the logbook is the player's own. It may come
// out smaller than `least_area`, if much of its hill broke off as islets.
pub fn ragged_island(edit rng: random.Rng) -> Seabed {
  relief = rough_hill(edit rng)
  waterline = relief.sorted()[cell_count - rng.between(least_area, most_area)]
  var bed = Seabed.of(cell => {
    rise = relief[cell] - waterline
    slope = if rise > 0.0 { hill_slope } else { sea_slope }
    (F64(sea_level) * (slope * rise).exp()).to_int_clamped(0, summit)
  })

  sink_outliers(edit bed)
  fill_lagoons(edit bed)
  deepen_offshore(edit bed)
  bed
}

// An oval hill that lies at any angle, with noise enough to give it capes and inlets.
fn rough_hill(edit rng: random.Rng) -> List<F64> {
  noise = perlin.Noise { grid_spacing: 46.0, seed: rng.next(), octaves: 4, gain: 0.52 }
  angle = math.pi * rng.float()
  heading = vec2(angle.cos(), angle.sin())
  stretch = 1.0 + 0.25 * rng.float()
  List.filled_by(cell_count, cell => {
    point = vec2(F64(column_of(cell) - columns / 2), F64(row_of(cell) - rows / 2))
    from_middle = point.over(vec2(62.0, 45.0)).rotate(heading).times(vec2(1.0 / stretch, stretch))
    1.35 * noise.sample(point.x, point.y) - from_middle.length_squared()
  })
}

// All but the largest island are turned upside down, which leaves them as reefs.
fn sink_outliers(edit bed: Seabed) {
  islands = islands_of(bed.land()).sorted_by(island => -island.size)
  for island in islands[1..] {
    for cell in island {
      bed.set_height(cell, sea_level * (sea_level - 1) / bed.heights[cell])
    }
  }
}

fn fill_lagoons(edit bed: Seabed) {
  for lagoon in lagoons_of(bed.land()) {
    for cell in lagoon { bed.set_height(cell, sea_level * 11 / 10) }
  }
}

// Bright reefs far from the shore could be mistaken for land.
fn deepen_offshore(edit bed: Seabed) {
  for cell, distance in distances_to_land(bed) {
    bed.set_height(cell, bed.heights[cell] * shelf_width / (shelf_width + 2 * distance))
  }
}

// Each cell learns from its neighbors, in one pass from the northwest and one from the southeast.
fn distances_to_land(bed: Seabed) -> List<Int> {
  var distances = bed.land().map(is_dry => if is_dry { 0 } else { shelf_width })
  for step in [1, -1] {
    for i in 0..cell_count {
      cell = if step > 0 { i } else { cell_count - 1 - i }
      if distance_to_edge(cell) == 0 { continue }
      nearest = min(distances[cell - step], distances[cell - step * columns])
      distances[cell] = min(distances[cell], nearest + 1)
    }
  }

  distances
}
