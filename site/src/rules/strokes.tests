// Strokes of the jet, for the tests of the rules and of the page. Places are in cells.
import ./grid { Mask, cell_at }
import ./jet { Jet, Nozzle }
import ./seabed { Seabed }

// Each stroke is the path of one sweep.
pub type Strokes = List<List<(Int, Int)>>

// The land that one sweep should leave, worked out without the page.
pub fn land_after(path: [(Int, Int)]) -> Mask { land_after_all([path], :medium) }

pub fn land_after_all(strokes: Strokes, nozzle: Nozzle) -> Mask {
  jet = Jet { nozzle }
  var bed = Seabed.open_water(1)
  for path in strokes {
    cells = path.map(((x, y)) => cell_at(x, y))
    jet.open(edit bed, cells[0])
    for i in 1..cells.size { jet.sweep(edit bed, cells[i - 1], cells[i]) }
  }

  bed.land()
}

// With the fine nozzle, these strokes trace chart 3's model where it stands, and add a small loop.
pub fn looped_tracing() -> Strokes {
  sweeps: List<(Int, Int, Int)> = [
    (27, 68, 70), (30, 64, 85), (33, 65, 86), (36, 62, 84), (39, 59, 76), (42, 61, 74),
    (45, 57, 70), (48, 55, 68), (51, 50, 70), (54, 47, 76), (57, 48, 80), (60, 47, 77),
    (63, 49, 74), (66, 51, 74), (69, 49, 72), (72, 48, 73), (75, 48, 75), (78, 49, 75),
    (81, 46, 73), (84, 45, 72), (87, 43, 71), (90, 39, 53), (90, 64, 66), (93, 39, 53),
    (93, 64, 69), (96, 38, 51), (96, 67, 69), (99, 39, 53), (102, 43, 56), (105, 50, 54),
  ]

  var strokes: Strokes = []
  for (row, from, to) in sweeps { strokes.push([(from, row), (to, row)]) }
  strokes.push([(80, 60), (51, 34), (51, 16), (33, 16), (33, 34), (51, 34)])
  strokes
}
