// Makes up the ragged islands on the board's charts.
import math
import random
import vectors { vec2 }
import extra/perlin
import ./grid { cell_count, column_of, columns, row_of, rows }
import ./seabed { Seabed, sea_level, summit }
import ./survey { islands_of, lagoons_of }

// The range is wide, so that spraying the same amount each time does badly.
pub const least_area = 1700
const most_area = 4600

// How quickly the ground climbs from the shore.
const steepness = 2.6

// One island with no lagoon, so that every lagoon in the logbook is the player's own. It may come
// out smaller than `least_area`, if much of its hill broke off as islets.
pub fn ragged_island(edit rng: random.Rng) -> Seabed {
  relief = rough_hill(edit rng)
  waterline = relief.sorted()[cell_count - rng.between(least_area, most_area)]
  var bed = Seabed.of(cell => {
    (F64(sea_level) * (steepness * (relief[cell] - waterline)).exp()).to_int_clamped(0, summit)
  })

  sink_outliers(edit bed)
  fill_lagoons(edit bed)
  bed
}

// An oval hill that lies at any angle, with noise enough to give it capes and inlets.
fn rough_hill(edit rng: random.Rng) -> List<F64> {
  noise = perlin.Noise { grid_spacing: 46.0, seed: rng.next(), octaves: 4, gain: 0.52 }
  angle = math.pi * rng.float()
  heading = vec2(angle.cos(), angle.sin())
  stretch = 1.0 + 0.25 * rng.float()
  List.filled_by(cell_count, cell => {
    point = vec2(F64(column_of(cell) - columns / 2), F64(row_of(cell) - rows / 2))
    from_middle = point.over(vec2(62.0, 45.0)).rotate(heading).times(vec2(1.0 / stretch, stretch))
    1.35 * noise.sample(point.x, point.y) - from_middle.length_squared()
  })
}

// All but the largest island are turned upside down, which leaves them as reefs.
fn sink_outliers(edit bed: Seabed) {
  islands = islands_of(bed.land()).sorted_by(island => -island.size)
  for island in islands[1..] {
    for cell in island {
      bed.set_height(cell, sea_level * (sea_level - 1) / bed.heights[cell])
    }
  }
}

fn fill_lagoons(edit bed: Seabed) {
  for lagoon in lagoons_of(bed.land()) {
    for cell in lagoon { bed.set_height(cell, sea_level * 11 / 10) }
  }
}
