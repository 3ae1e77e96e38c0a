// Paints the model's land as it leaves one chart, crosses the desk and fills the other.
import browser
import vectors { vec2 }
import ../rules/grid { Cell, Point, center_of, column_of, columns, row_of, rows }
import ../rules/pour { Pour }
import ../rules/seabed { Seabed, sea_level }
import ./marks { coral }
import ./sheet
import ./terrain

const grain_colors: List<Text> = ["#4a854d", "#669e55", "#8bb660", "#b3cb72"]

// A chart with none of the model's land on it, and with all that it can hold. Each frame of the
// pour shows some cells of the second over the first.
pub type Layers { empty: HTMLCanvasElement, full: HTMLCanvasElement }

pub fn model_layers(model: Seabed) -> Layers {
  empty = sheet.picture(pen => {
    terrain.paint_sea(pen, model)
    coast = terrain.contour(model, sea_level)
    pen.fill_style = "rgb(22 86 111 / 0.75)"
    pen.fill(coast, :evenodd)
    pen.stroke_style = "rgb(255 255 255 / 0.8)"
    pen.line_width = 0.3
    pen.stroke(coast)
  })

  Layers { empty, full: sheet.picture(pen => terrain.paint_land(pen, model, :green)) }
}

pub fn built_layers(built: Seabed) -> Layers {
  empty = sheet.picture(pen => {
    terrain.paint_sea(pen, built)
    terrain.paint_land(pen, built, :sand)
  })

  Layers { empty, full: sheet.picture(pen => terrain.paint_land(pen, built, :turf)) }
}

pub fn paint_draining(pen: CanvasRenderingContext2D, layers: Layers, pour: Pour, progress: F64) {
  paint_layers(pen, layers, pour.sources[pour.departed(progress)..])
  if progress >= 1.0 { paint_miss(pen, pour.left_over(), "Shortage") }
}

pub fn paint_filling(pen: CanvasRenderingContext2D, layers: Layers, pour: Pour, progress: F64) {
  paint_layers(pen, layers, pour.targets[..pour.arrived(progress)])
  if progress >= 1.0 { paint_miss(pen, pour.unfilled(), "Surplus") }
}

fn paint_layers(pen: CanvasRenderingContext2D, layers: Layers, full_cells: [Cell]) {
  pen.draw_image(layers.empty, 0, 0, columns, rows)
  pen.save()
  pen.clip(squares(full_cells))
  pen.draw_image(layers.full, 0, 0, columns, rows)
  pen.restore()
}

// The shortage or the surplus is drawn as the very cells that were counted.
fn paint_miss(pen: CanvasRenderingContext2D, cells: [Cell], caption: Str) {
  topmost = cells.min() else return
  pen.fill_style = "#c9492f"
  pen.fill(squares(cells))
  pen.fill_style = coral
  for cell in cells { pen.fill_rect(column_of(cell), row_of(cell), 0.875, 0.875) }
  paint_flag(pen, center_of(topmost), "{caption}: {cells.size.with_noun("cell", "cells")}")
}

fn paint_flag(pen: CanvasRenderingContext2D, foot: Point, text: Str) {
  pen.font = "600 4.6px Georgia, serif"
  width = pen.measure_text(text).width + 5.0
  left = (foot.x - width / 2.0).clamp(2.0, F64(columns - 10) - width)
  top = if foot.y > 8.0 { max(0.5, foot.y - 13.0) } else { foot.y + 12.0 }
  pen.fill_style = "#fffaf0"
  pen.fill_rect(foot.x - 0.15, top, 0.3, foot.y - top - 0.5)
  pen.begin_path()
  pen.round_rect(left, top, width, 7, 1.5)
  pen.fill()
  pen.fill_style = "#b23a22"
  pen.text_align = :left
  pen.fill_text(text, left + 2.5, top + 5.0)
}

// Cells that follow each other in a row share a rectangle, which keeps the path short.
fn squares(cells: [Cell]) -> Path2D {
  path = Path2D()
  in_order = cells.sorted()
  var run = 0
  for i, cell in in_order {
    run += 1
    if in_order.get(i + 1) == cell + 1 and column_of(cell) < columns - 1 { continue }
    path.rect(column_of(cell) + 1 - run, row_of(cell), run, 1)
    run = 0
  }

  path
}

// `offset` is how far the player's chart lies from the model's, in cells.
pub fn paint_stream(pen: CanvasRenderingContext2D, pour: Pour, progress: F64, offset: Point) {
  neck = (offset + vec2(F64(columns), F64(rows))) / 2.0 - offset.perpendicular() * 0.16
  for i in pour.arrived(progress)..pour.departed(progress) {
    (from, to) = (center_of(pour.sources[i]), center_of(pour.targets[i]) + offset)
    t = pour.flown(i, progress)

    // Every grain's curve passes close to the neck, as in an hourglass.
    bend = from.mix(to, 0.5).mix(neck, 1.75)
    at = from.mix(bend, t).mix(bend.mix(to, t), t)
    pen.fill_style = grain_colors[i % grain_colors.size]
    pen.fill_rect(at.x - 0.5, at.y - 0.5, 1, 1)
  }
}
