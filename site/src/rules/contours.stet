// Traces the lines along which the ground is at some height. The one at sea level is the coast.
import ./grid { Cell, Point, cell_count, center_of, columns }
import ./seabed { Height, Seabed, sea_level }

pub type Outline = List<Point>

// The ground at the chart's edge is below every level, so each outline is a closed loop.
pub type Level = Height where it > 0

table Side | step: Int {
  north    | -columns
  east     | 1
  south    | columns
  west     | -1
}

fn Side.turned(self, quarters: Int) -> Side { Side.all[(Int(self) + quarters).floor_mod(4)] }

// An outline passes between the centers of the cells that reach `level` and those that don't.
pub fn outlines(bed: Seabed, level: Level) -> List<Outline> {
  var is_traced = List.filled(cell_count, false)
  var found = List<Outline>()
  for cell in columns..cell_count {
    if bed.heights[cell - columns] < level <= bed.heights[cell] and not is_traced[cell] {
      found.push(follow(bed.heights, level, cell, edit is_traced))
    }
  }

  found
}

// Walks from the north side of `start` with the high ground on the right, and notes each north side
// that it passes. It crosses between cells that meet at a corner, as the survey does.
fn follow(heights: [Height], level: Level, start: Cell, edit is_traced: List<Bool>) -> Outline {
  var outline = List<Point>()
  var cell: Cell = start, side = Side.north
  loop {
    if side == :north { is_traced[cell] = true }
    outline.push(crossing(heights, level, cell, cell + side.step))
    ahead = cell + side.turned(1).step
    if heights[ahead + side.step] >= level {
      cell = ahead + side.step
      side = side.turned(-1)
    } else if heights[ahead] >= level {
      cell = ahead
    } else {
      side = side.turned(1)
    }

    if cell == start and side == :north { return outline }
  }
}

// It stays clear of both centers, so that even one cell of land or water can be seen.
fn crossing(heights: [Height], level: Level, high: Cell, low: Cell) -> Point {
  share = F64(heights[high] - level) / F64(heights[high] - heights[low])
  center_of(high).mix(center_of(low), share.clamp(0.15, 0.85))
}

// The coast as an SVG path that's short enough to save, with just a few of its points.
pub fn coast_sketch(bed: Seabed) -> Text {
  var path = ""
  for outline in outlines(bed, sea_level) {
    corners = outline.chunks(4).map(run => "{run[0].x.to_fixed(0)} {run[0].y.to_fixed(0)}")
    path.add("M{corners.join(" ")}Z")
  }

  path
}
