// Steps that the page tests share. Places are in cells.
import json
import math
import test_tabs { BrowserTab, TestColor, css, open_blank_tab }
import ./rules/jet { Nozzle }
import ./rules/logbook { Logbook }
import ./rules/strokes { Strokes }

// `book` is saved in the browser before the page loads.
pub fn open_game(address: Str = "/", book: Logbook? = none) -> BrowserTab {
  tab = open_blank_tab()
  tab.set_frame_rate(10)
  if book is some(saved) { tab.store(:local, "logbook", json.encode(saved)) }
  tab.visit(address)
  tab
}

// The middle of a cell, in pixels from the corner of either chart.
pub fn pixel_of(tab: BrowserTab, x: Int, y: Int) -> (F64, F64) {
  scale = tab.bounding_box(css("#water")).width / 160.0
  ((F64(x) + 0.5) * scale, (F64(y) + 0.5) * scale)
}

pub fn point(tab: BrowserTab, x: Int, y: Int) {
  (across, down) = pixel_of(tab, x, y)
  tab.point_at(css("#water"), across, down)
}

// Leaves the pointer down at the end of the path.
pub fn begin_sweep(tab: BrowserTab, path: [(Int, Int)]) {
  for i, (x, y) in path {
    point(tab, x, y)
    if i == 0 { tab.pointer_down() }
  }
}

pub fn sweep(tab: BrowserTab, path: [(Int, Int)]) {
  begin_sweep(tab, path)
  tab.pointer_up()
}

pub fn spray(tab: BrowserTab, strokes: Strokes, nozzle: Nozzle) {
  tab.click("{nozzle.label} nozzle")
  for path in strokes { sweep(tab, path) }
}

pub fn finish(tab: BrowserTab) {
  tab.click("Finish")
  tab.click("Skip to the count")
}

// With the medium nozzle, a radius of 45 leaves 2,228 cells, and one of 30 leaves 1,500.
pub fn play_ring(tab: BrowserTab, radius: F64) {
  sweep(tab, arc(radius))
  finish(tab)
}

// A path round the middle of the chart, between two hours on a clock's face.
pub fn arc(radius: F64, from_hour: Int = 0, to_hour: Int = 12) -> List<(Int, Int)> {
  List.filled_by(to_hour - from_hour + 1, i => {
    angle = math.tau * F64(from_hour + i) / 12.0
    (80 + (radius * angle.sin()).to_int_clamped(), 60 - (radius * angle.cos()).to_int_clamped())
  })
}

pub type Ground = water | sand | green | coral

// What a chart shows at a cell, going by its color alone.
pub fn ground_at(tab: BrowserTab, x: Int, y: Int, chart: Str = "#water") -> Ground {
  (across, down) = pixel_of(tab, x, y)
  TestColor { r, g, b, .. } = tab.color_at(css(chart), across, down)
  if b > r + 20 { return :water }
  if r > g + 50 { return :coral }
  if g > r + 10 { :green } else { :sand }
}
