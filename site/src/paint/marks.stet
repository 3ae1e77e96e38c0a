// What the surveyor writes on the player's chart.
import browser
import math
import ../rules/grid { center_of, centroid, columns, rows }
import ../rules/regions { Region }
import ../rules/survey { Survey, mooring }

pub const coral = "#ff7a5c"

const largest_speck = 24

// Every speck of land and every puddle counts, so the ones that are easy to miss are circled.
pub fn circle_specks(pen: CanvasRenderingContext2D, found: Survey) {
  pen.stroke_style = coral
  pen.line_width = 0.6
  for region in found.islands + found.lagoons {
    if region.size > largest_speck or region.size == found.area { continue }
    middle = centroid(region)
    pen.begin_path()
    pen.arc(middle.x, middle.y, 6, 0, math.tau)
    pen.stroke()
  }
}

// An anchor shows which bays are deep enough to count.
pub fn anchor_bays(pen: CanvasRenderingContext2D, bays: [Region]) {
  anchor = "m0 -1.6 a0.7 0.7 0 1 1 0.01 0 v4.2 m-1.2 -3.2 h2.4 m-3.5 1.6 a2.45 2.45 0 0 0 4.6 0"
  pen.stroke_style = "white"
  pen.line_width = 0.4
  for middle in bays.map(bay => center_of(mooring(bay))) {
    pen.stroke(Path2D("M{middle.x} {middle.y} {anchor}"))
  }
}

pub fn write_invitation(pen: CanvasRenderingContext2D) {
  pen.fill_style = "rgb(255 255 255 / 0.85)"
  pen.font = "italic 7px Georgia, serif"
  pen.text_align = :center
  pen.fill_text("Press and sweep to spray sand", columns / 2, rows / 2)
}
