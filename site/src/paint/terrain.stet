// Paints a seabed as a chart does, in bands of depth and height. All sizes here are in cells.
import browser
import ../rules/contours { Level, outlines }
import ../rules/grid { columns, rows }
import ../rules/seabed { Seabed, sea_level }

// New land is bare sand, and the model has had time to grow green behind its beaches. Where the
// model is poured, turf covers the sand right down to the water.
pub type Cover = sand | green | turf

const deep_water = "#16566f"

const shallows: List<(Level, Text)> = [
  (620, "#195e78"),
  (1350, "#1f7289"),
  (2050, "#2f8f9d"),
  (2750, "#52b0ad"),
  (3400, "#8fd3bf"),
]

table Band | level: Level | sand: Str | green: Str | turf: Str {
  beach    | sea_level    | "#e3c68a" | "#ecd9a2"  | "#abc76e"
  lowland  | 5400         | "#eed69c" | "#b3cb72"  | "#8bb660"
  slope    | 8000         | "#f4e1b0" | "#8bb660"  | "#74a959"
  upland   | 12_000       | "#f9ebc5" | "#669e55"  | "#5c9552"
  peak     | 18_000       | "#fdf4da" | "#4a854d"  | "#4a854d"
}

fn Band.color(self, cover: Cover) -> Str {
  match cover {
    :sand => @sand
    :green => @green
    :turf => @turf
  }
}

pub fn paint_sea(pen: CanvasRenderingContext2D, bed: Seabed) {
  pen.fill_style = deep_water
  pen.fill_rect(0, 0, columns, rows)
  for (level, color) in shallows {
    pen.fill_style = color
    pen.fill(contour(bed, level), :evenodd)
  }

  paint_wavelets(pen)
}

pub fn paint_land(pen: CanvasRenderingContext2D, bed: Seabed, cover: Cover) {
  pen.stroke_style = "rgb(255 255 255 / 0.8)"
  pen.line_width = 0.7
  pen.stroke(contour(bed, sea_level))
  for band in Band.all {
    path = contour(bed, band.level)
    if band != :beach { paint_shadow(pen, path) }
    pen.fill_style = band.color(cover)
    pen.fill(path, :evenodd)
  }
}

fn paint_shadow(pen: CanvasRenderingContext2D, path: Path2D) {
  pen.save()
  pen.translate(0.2, 0.3)
  pen.fill_style = "rgb(70 50 10 / 0.2)"
  pen.fill(path, :evenodd)
  pen.restore()
}

// The wavelets are scattered, since a regular pattern could be counted off as a gauge.
fn paint_wavelets(pen: CanvasRenderingContext2D) {
  pen.stroke_style = "rgb(255 255 255 / 0.14)"
  pen.line_width = 0.25
  pen.begin_path()
  for i in 1..=26 {
    (x, y) = (F64(i * i * 37 % 151 + 2), F64(i * 47 % 109 + 5))
    pen.move_to(x, y)
    pen.quadratic_curve_to(x + 1.0, y + 1.0, x + 2.0, y)
    pen.quadratic_curve_to(x + 3.0, y + 1.0, x + 4.0, y)
  }

  pen.stroke()
}

// The outlines at a level, with their corners rounded off.
pub fn contour(bed: Seabed, level: Level) -> Path2D {
  path = Path2D()
  for outline in outlines(bed, level) {
    start = outline[outline.size - 1].mix(outline[0], 0.5)
    path.move_to(start.x, start.y)
    for i, corner in outline {
      end = corner.mix(outline[(i + 1) % outline.size], 0.5)
      path.quadratic_curve_to(corner.x, corner.y, end.x, end.y)
    }

    path.close_path()
  }

  path
}
