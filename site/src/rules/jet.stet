// The dredger's jet, which heaps sand on the seabed or sucks it up again.
import ./grid { Cell, cell_at, column_of, columns, distance_squared, row_of, rows }
import ./seabed { Seabed, sea_level }

pub table Pump | label: Str {
  spray        | "Spray"
  dredge       | "Dredge"
}

// `reach` is how many cells away the last grains fall. The dry part of a sweep is narrower.
pub table Nozzle | label: Str | reach: Int {
  fine           | "Fine"     | 6
  medium         | "Medium"   | 12
  broad          | "Broad"    | 19
}

pub data Jet { pump: Pump = :spray, nozzle: Nozzle = :medium }

// These are depths of sand under the middle of the jet. One pass is enough to break the surface.
const opening_burst = 2500
const depth_per_pass = 5600
const depth_per_second = 16_000.0

pub fn Jet.open(self, edit bed: Seabed, aim: Cell) { @blast(edit bed, aim, opening_burst) }

pub fn Jet.hold(self, edit bed: Seabed, aim: Cell, seconds: F64) {
  @blast(edit bed, aim, (depth_per_second * seconds).to_int_clamped(0, sea_level))
}

// Works on every cell along the way, so that a quick hand leaves a ridge and not a row of dots.
pub fn Jet.sweep(self, edit bed: Seabed, from: Cell, to: Cell) {
  steps = F64(distance_squared(from, to)).sqrt().round().to_int_clamped()
  for step in 1..=steps {
    x = column_of(from) + (column_of(to) - column_of(from)) * step / steps
    y = row_of(from) + (row_of(to) - row_of(from)) * step / steps
    @blast(edit bed, cell_at(x, y), depth_per_pass / @nozzle.reach)
  }
}

fn Jet.blast(self, edit bed: Seabed, aim: Cell, depth: Int) {
  reach = @nozzle.reach
  for y in max(0, row_of(aim) - reach)..min(rows, row_of(aim) + reach) {
    for x in max(0, column_of(aim) - reach)..min(columns, column_of(aim) + reach) {
      cell = cell_at(x, y)
      nearness = 1.0 - F64(distance_squared(cell, aim)) / F64(reach * reach)
      if nearness <= 0.0 { continue }
      sand = (F64(depth) * nearness * nearness * nearness).to_int_clamped()
      bed.set_height(cell, @pump.applied(bed.heights[cell], sand))
    }
  }
}

fn Pump.applied(self, height: Int, sand: Int) -> Int {
  match self {
    :spray => height + sand
    // High ground caves in faster, so one pass can cut a channel through a hill.
    :dredge => height - sand * height * 3 / (2 * sea_level)
  }
}
