// What the surveyor writes on the player's chart.
import browser
import math
import ../rules/contours { center_of }
import ../rules/grid { columns, rows }
import ../rules/survey { Survey }

pub const coral = "#ff7a5c"

const largest_speck = 24

// Every speck of land and every puddle counts, so the ones that are easy to miss are circled.
pub fn circle_specks(pen: CanvasRenderingContext2D, found: Survey) {
  pen.stroke_style = coral
  pen.line_width = 0.6
  for region in found.islands + found.lagoons {
    if region.size > largest_speck or region.size == found.area { continue }
    middle = center_of(region[region.size / 2])
    pen.begin_path()
    pen.arc(middle.x, middle.y, 6, 0, math.tau)
    pen.stroke()
  }
}

pub fn write_invitation(pen: CanvasRenderingContext2D) {
  pen.fill_style = "rgb(255 255 255 / 0.85)"
  pen.font = "italic 7px Georgia, serif"
  pen.text_align = :center
  pen.fill_text("Press and sweep to spray sand", columns / 2, rows / 2)
}
