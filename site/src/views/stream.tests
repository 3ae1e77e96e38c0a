import test_tabs { BrowserTab, css, wait }
import ../playing { arc, ground_at, open_game, pixel_of, play_ring, sweep }
import ../rules/grid { Cell, column_of, row_of }
import ../rules/order { Order }
import ../rules/pour { Pour }
import ../rules/strokes { land_after }

with test_tabs

test "the model flows into the ring and not its lagoon, and the surplus is marked at the end" {
  set_time_limit(120s)
  tab = open_game("/?chart=10&shape=ring")
  tab.set_frame_rate(4)
  sweep(tab, arc(45.0))
  expect ground_at(tab, 80, 60, chart: "#model") == :green
  tab.click("Finish")
  wait(2.5s)
  expect ground_at(tab, 36, 60) == :green and ground_at(tab, 124, 60) == :sand
  expect tab.count(css("#stream")) == 1 and tab.count(css(".verdict")) == 0
  wait(2.5s)
  expect ground_at(tab, 80, 104) == :green and ground_at(tab, 124, 60) == :coral
  expect ground_at(tab, 80, 60) == :water and ground_at(tab, 80, 60, chart: "#model") == :water
  expect tab.count(css("#stream")) == 0 and tab.is_focused("Next commission")
}

fn has_grain_over(tab: BrowserTab, chart: Str, cell: Cell) -> Bool {
  (glass, below) = (tab.bounding_box(css("#stream")), tab.bounding_box(css(chart)))
  (across, down) = pixel_of(tab, column_of(cell), row_of(cell))
  tab.color_at(css("#stream"), below.x - glass.x + across, below.y - glass.y + down).a > 0
}

test "grains leave the cells that drain and come down on those that fill, in any window" {
  set_time_limit(180s)
  tab = open_game("/?chart=3&shape=ring")
  sweep(tab, arc(45.0))
  pour = Pour(Order(3, :ring).model_land, land_after(arc(45.0)))
  tab.click("Finish")

  // The pour takes four seconds.
  wait(1200ms)
  for i, (width, height, density) in [(390, 844, 3.0), (1280, 800, 1.0), (844, 390, 2.0)] {
    tab.resize(width, height, pixel_ratio: density)
    wait(400ms)
    progress = F64(4 + i) / 10.0
    expect has_grain_over(tab, "#model", pour.sources[pour.departed(progress) - 1])
    expect has_grain_over(tab, "#water", pour.targets[pour.arrived(progress)])
  }
}

test "a shortage stays behind on the model's chart" {
  tab = open_game("/?chart=3&shape=ring")
  play_ring(tab, 30.0)
  pour = Pour(Order(3, :ring).model_land, land_after(arc(30.0)))
  cell = pour.left_over()[pour.left_over().size / 2]
  expect ground_at(tab, column_of(cell), row_of(cell), chart: "#model") == :coral
  expect ground_at(tab, 51, 60) == :green and ground_at(tab, 109, 60) == :green
}

test "taking up another commission in the middle of a pour ends it" {
  tab = open_game("/?chart=3&shape=ring")
  sweep(tab, arc(30.0))
  tab.click("Finish")
  wait(300ms)
  tab.click("Twins")
  wait(5s)
  expect tab.count(css("#stream, .verdict")) == 0 and tab.is_visible("Finish")
}

test "someone who wants less motion gets the verdict with no stream" {
  tab = open_game("/?chart=3&shape=ring")
  tab.set_reduced_motion(true)
  sweep(tab, arc(30.0))
  tab.click("Finish")
  expect tab.count(css("#stream")) == 0 and tab.count(css(".verdict")) == 1
}
