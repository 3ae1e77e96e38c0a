// What the two charts have in common, which is their scale and the marks that show it.
import browser
import ../rules/grid { columns, rows }

const pixels_per_cell = 8
pub const width = columns * pixels_per_cell
pub const height = rows * pixels_per_cell

const mark_color = "rgb(255 255 255 / 0.75)"

pub fn paint_chart(canvas: HTMLCanvasElement, paint: fn(CanvasRenderingContext2D)) {
  paint_in_cells(canvas, pen => {
    paint(pen)
    paint_scale_bar(pen)
    paint_north_arrow(pen)
  })
}

// A picture off the screen, for what would be slow to paint again in every frame.
pub fn picture(paint: fn(CanvasRenderingContext2D)) -> HTMLCanvasElement {
  canvas = document.create_element("canvas")
  canvas.width = width
  canvas.height = height
  paint_in_cells(canvas, paint)
  canvas
}

// Wipes the canvas, and gives `paint` a pen that measures in cells.
pub fn paint_in_cells(canvas: HTMLCanvasElement, paint: fn(CanvasRenderingContext2D)) {
  pen = canvas.get_context("2d") else return
  pen.clear_rect(0, 0, width, height)
  pen.save()
  pen.scale(pixels_per_cell, pixels_per_cell)
  pen.line_join = :round
  pen.line_cap = :round
  paint(pen)
  pen.restore()
}

fn paint_scale_bar(pen: CanvasRenderingContext2D) {
  (left, top) = (4, rows - 4)
  pen.stroke_style = mark_color
  pen.fill_style = mark_color
  pen.line_width = 0.2
  pen.stroke_rect(left, top, 20, 1)
  pen.fill_rect(left, top, 5, 1)
  pen.fill_rect(left + 10, top, 5, 1)
  pen.font = "italic 3.4px Georgia, serif"
  pen.text_align = :left
  pen.fill_text("20 cells", left + 22, F64(top) + 1.5)
}

fn paint_north_arrow(pen: CanvasRenderingContext2D) {
  x = columns - 6
  pen.text_align = :center
  pen.fill_text("N", x, 6)
  pen.fill(Path2D("M {x} 7 l 1.8 7 l -1.8 -1.6 l -1.8 1.6 Z"))
}
