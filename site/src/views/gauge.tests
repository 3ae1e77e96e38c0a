// There's no gauge: until the score, the page looks the same whatever size is wanted.
import test_tabs { BrowserTab, TestColor, css }
import ../playing { arc, begin_sweep, open_game, sweep }
import ../rules/grid { area }
import ../rules/order { Order }
import ../rules/strokes { land_after }

with test_tabs

// A test can't list an element's attributes, so these are all that the page could be styled by or
// could draw with. Add any other that it comes to use.
const attributes = [
  "class", "style", "id", "role", "hidden", "disabled", "tabindex", "title", "value", "src",
  "data-tip", "aria-label", "aria-pressed", "aria-selected", "aria-disabled", "aria-current",
  "width", "height", "d", "r", "fill", "stroke", "opacity", "transform",
]

// The element's attributes, and those of all that's inside it.
fn markup(tab: BrowserTab, element: Str, names: [Str]) -> List<Text> {
  own = names.filter_map(name => "{element} [{name}={try tab.attribute(css(element), name)}]")
  children = List.filled_by(tab.count(css("{element} > *")), i => "{element} > :nth-child({i + 1})")
  own + children.flat_map(child => markup(tab, child, names))
}

// Any frame or bar has to cross one of two lines, which are read every third of a cell. The rest is
// read at every fifth cell.
fn pixels(tab: BrowserTab, canvas: Str) -> List<(F64, F64, TestColor)> {
  across = List.filled_by(480, i => ((F64(i) + 0.5) / 3.0, 60.0))
  down = List.filled_by(360, i => (80.0, (F64(i) + 0.5) / 3.0))
  all_over = List.filled_by(32 * 24, i => (5.0 * F64(i % 32) + 2.5, 5.0 * F64(i / 32) + 2.5))
  scale = tab.bounding_box(css(canvas)).width / 160.0
  (across + down + all_over).map(
    ((x, y)) => (x, y, tab.color_at(css(canvas), x * scale, y * scale))
  )
}

data Look {
  markup: List<Text>,
  water: List<(F64, F64, TestColor)>,
  ship: List<(F64, F64, TestColor)>,
}

fn Look.of(tab: BrowserTab) -> Look {
  in_use = attributes.filter(name => tab.count(css("[{name}]")) > 0)
  Look {
    markup: markup(tab, "html > body", in_use),
    water: pixels(tab, "#water"),
    ship: pixels(tab, "#ship"),
  }
}

type Stage = spraying | resting | refused

fn look_at(chart: Int, stage: Stage) -> Look {
  tab = open_game("/?chart={chart}&shape=ring")
  begin_sweep(tab, arc(45.0))
  if stage != :spraying { tab.pointer_up() }
  if stage == :refused {
    tab.click("Crescent")
    tab.click("Finish")
    expect tab.count(css(".refusal")) == 1
  }

  look = Look.of(tab)
  tab.close()
  look
}

test "the ring is too much land for chart 10, within 2% for chart 2, and about half of chart 12" {
  expect area(land_after(arc(45.0))) == 2228
  expect [10, 2, 12].map(chart => area(Order(chart, :ring).model_land)) == [1804, 2189, 4624]
}

test "until the score, the water, the terms and the controls look the same for any model" {
  set_time_limit(300s)
  stage = each(Stage.all)
  just_right = look_at(2, stage)
  expect just_right.markup.any(line => line.contains("primary finish"))
  for chart in [10, 12] {
    look = look_at(chart, stage)
    expect look.markup == just_right.markup
    expect look.water == just_right.water
    expect look.ship == just_right.ship
  }
}

test "the model's chart stays as it is when the land is too much, just right or too little" {
  set_time_limit(120s)
  tab = open_game("/?chart={each(10, 2, 12)}&shape=ring")
  before = pixels(tab, "#model")
  sweep(tab, arc(45.0))
  expect pixels(tab, "#model") == before
}

// The words leave out the voyage's number and its chart's.
fn look_at_first_leg(voyage: Int) -> (Look, Text) {
  tab = open_game("/?voyage={voyage}&beat=400")
  sweep(tab, arc(45.0))
  tab.click("Finish")
  expect tab.count(css(".refusal")) == 1

  // There's nowhere for a later leg's model to be drawn.
  expect tab.count(css("canvas, img")) == 3
  (look, words) = (Look.of(tab), tab.texts(css("body")).join(""))
  tab.close()
  (look, words.replace("Voyage {voyage}", "").replace("Chart {6 * voyage - 5}", ""))
}

// These two voyages have the same six commissions.
test "until a leg is scored, it looks and reads the same for any voyage's models" {
  set_time_limit(300s)
  expect [1, 289].map(chart => area(Order(chart, :crescent).model_land)) == [4000, 2087]
  ((look, words), (other_look, other_words)) = (look_at_first_leg(1), look_at_first_leg(49))
  expect look.markup.any(line => line.contains("aria-current=step")) and words == other_words
  expect look.markup == other_look.markup
  expect look.water == other_look.water
  expect look.ship == other_look.ship
}
