// Paints the dredger, which lies along the south edge and throws its sand in an arc.
import browser
import math
import vectors { vec2 }
import ../rules/grid { Point, rows }
import ../rules/jet { Jet }

const waterline = F64(rows) - 2.5
const grain_count = 420

// Each is a color and an SVG path, from the middle of the waterline.
const ship_parts: List<(Text, Text)> = [
  ("#e3c68a", "M-6 -3 q2.6 -4.4 5.2 -1.6 q1.6 -1.4 3.2 1.6 Z"),                 // The cargo
  ("#e5b23a", "M-9.4 -3.4 l-0.8 -4.6 l1.2 -0.3 l1.4 4.9 Z"),                    // The nozzle
  ("#e5b23a", "M6.4 -7 l0.3 -3.6 h1.8 l0.1 3.6 Z"),                             // The funnel
  ("#fffaf0", "M3.4 -3 v-4.2 h-0.6 v-0.8 h6.6 v0.8 h-0.4 v4.2 Z"),              // The wheelhouse
  ("#17303d", "M4.2 -6.4 h1.5 v1.4 h-1.5 Z M6.6 -6.4 h1.5 v1.4 h-1.5 Z"),       // Its windows
  ("#d9553a", "M-12 -4.2 l5 1 h17.6 l-1 3.2 h-19 Z"),                           // The hull
  ("#d8f0ea", "M-11.5 0 q3 -0.9 6 -0.3 t6 -0.1 t6 0.1 t6 0.3 q-12 1 -24 0 Z"),  // The wash
]

pub fn paint_ship(pen: CanvasRenderingContext2D, ship_x: F64) {
  pen.save()
  pen.translate(ship_x, waterline)
  for (color, path) in ship_parts {
    pen.fill_style = color
    pen.fill(Path2D(path))
  }

  pen.restore()
}

// About as wide as the land that a sweep leaves.
fn spread(jet: Jet) -> F64 { 0.5 * F64(jet.nozzle.reach) }

// A dark ring under a light one shows on both sand and water.
pub fn paint_sight(pen: CanvasRenderingContext2D, jet: Jet, aim: Point) {
  for (color, width) in [("rgb(23 48 61 / 0.5)", 0.8), ("white", 0.35)] {
    pen.stroke_style = color
    pen.line_width = width
    pen.begin_path()
    pen.arc(aim.x, aim.y, spread(jet), 0, math.tau)
    pen.stroke()
  }
}

// The grains have no state. Each goes along the arc again and again, from its own starting point.
pub fn paint_spray(pen: CanvasRenderingContext2D, jet: Jet, ship_x: F64, aim: Point, seconds: F64) {
  nozzle = vec2(ship_x - 9.6, waterline - 8.2)
  speed = if jet.pump == :spray { 1.7 } else { -1.7 }
  colors = if jet.pump == :spray {
    ["#fdf4da", "#e3c68a", "#b8924e"]
  } else {
    ["#d8f0ea", "#52b0ad", "#8a6f42"]
  }

  for i in 0..grain_count {
    angle = math.tau * scatter(i, 1)
    landing = aim + vec2(angle.cos(), angle.sin()) * (1.3 * spread(jet) * scatter(i, 2).sqrt())
    crest = vec2((nozzle.x + aim.x) / 2.0, min(nozzle.y, aim.y) - 30.0 - 4.0 * scatter(i, 3))
    t = (scatter(i, 4) + seconds * speed).floor_mod(1.0)
    at = nozzle.mix(crest, t).mix(crest.mix(landing, t), t)
    pen.fill_style = colors[i % 3]
    pen.fill_rect(at.x - 0.3, at.y - 0.3, 0.6, 0.6)
  }
}

// A number from 0 to 1 that looks random, and is the same in every frame.
fn scatter(grain: Int, draw: Int) -> F64 {
  (F64(grain * 13 + draw * 7919).sin() * 43_758.5).floor_mod(1.0)
}
