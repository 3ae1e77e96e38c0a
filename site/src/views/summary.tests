import test_tabs { css, wait }
import ../playing { open_game }
import ../sailing { bearing, lands, logbook_of }

with test_tabs

test "a complete voyage opens at its summary, with each leg's miss, seal and points" {
  set_time_limit(120s)
  tab = open_game("/?voyage=1", book: logbook_of([(1, lands)]))
  expect tab.texts(css(".banner")) == ["Voyage 1 Deckhand 423 points of 600 Mate takes 456 points."]
  expect tab.texts(css(".account")) == [
    "1. Crescent Just as big! Gold seal 100 points",
    "2. Ring 1.8% over Gold seal 96 points",
    "3. Three islets 3.2% over Silver seal 93 points",
    "4. Serpent 12.6% short No seal 74 points",
    "5. Spectacles 20.0% short No seal 60 points",
    "6. Twins 51.3% over No seal 0 points",
  ]
}

test "one cell in the last leg can decide its seal, and the rank" {
  set_time_limit(120s)
  (last_land, account, banner, stripe_count) = each(
    (
      1629,
      "6. Twins 12.0% short Bronze seal 76 points",
      "Voyage 1 Admiral 576 points of 600 There's no higher rank.",
      4,
    ),
    (
      1628,
      "6. Twins 12.1% short No seal 75 points",
      "Voyage 1 Captain 575 points of 600 Admiral takes 576 points.",
      3,
    ),
  )

  tab = open_game("/?voyage=1", book: logbook_of([(1, [4000, 2189, 2318, 4691, 4325, last_land])]))
  expect tab.texts(css(".account")).last() == account and tab.texts(css(".banner")) == [banner]
  expect tab.count(css(".insignia > span")) == stripe_count
}

// The area inside a sketch that's one loop, by the shoelace formula.
fn area_of(sketch: Str) -> Int {
  numbers =
    sketch.replace("M", "").replace("Z", "").words().list().filter_map(word => word.to_int())
  corners = numbers.chunks(2).map(pair => (pair[0], pair[1]))
  var twice = 0
  for i, (x, y) in corners {
    (next_x, next_y) = corners[(i + 1) % corners.size]
    twice += x * next_y - next_x * y
  }

  twice.abs() / 2
}

test "each leg shows its own model, and all twelve pictures have one scale in any window" {
  set_time_limit(120s)
  tab = open_game("/?voyage=1", book: logbook_of([(1, lands)]))
  wait(2s)
  for i, cells in [4000, 2189, 2318, 4691, 4325, 1851] {
    sketch = tab.attribute(css(".leg:nth-child({i + 1}) .model .land"), "d") else panic("no model")
    expect 100 * (area_of(sketch) - cells).abs() <= 2 * cells
  }

  expect tab.count(css(`.pair svg[viewBox="0 0 160 120"]`)) == 12
  for (width, height) in [(1280, 800), (801, 1100), (390, 844), (320, 640)] {
    tab.resize(width, height)
    boxes = tab.bounding_boxes(css(".pair svg"))
    expect boxes.all(box => box.width.is_near(boxes[0].width, 0.05) and box.width >= 80.0)
    expect boxes.all(box => (box.width / 160.0).is_near(box.height / 120.0, 0.001))
    expect not tab.overflows_horizontally(css("html, .banner, .account"))
  }
}

test "on a phone, the rank and all six legs are in view together" {
  tab = open_game("/?voyage=1", book: logbook_of([(1, lands)]))
  tab.resize(390, 844)
  last = tab.bounding_box(css(".leg:last-child"))
  expect tab.bounding_box(css(".banner")).y >= 0.0 and last.y + last.height <= 844.0
}

test "another voyage starts at its first leg, and isn't the same one each time" {
  set_time_limit(120s)
  tab = open_game(book: logbook_of([(1, lands)]))
  var seen: List<Int> = [1]
  for _ in 0..2 {
    tab.visit("/?voyage=1")
    tab.click("Another voyage")
    chosen = tab.address().strip_prefix("/?voyage=")?.to_int() else panic("that isn't a voyage")
    expect not seen.has(chosen)
    expect bearing(tab) == "Voyage {chosen.with_commas()} Leg 1 of 6, 0 points"
    seen.push(chosen)
  }
}

test "a summary leads on to today's voyage, or says that it's today's, and can be left" {
  set_time_limit(120s)
  tab = open_game("/?voyage=1", book: logbook_of([(1, lands), (60, lands)]))
  wait(2s)
  first_model = tab.attribute(css(".leg:first-child .model .land"), "d")
  tab.click("Today's voyage")
  wait(2s)
  expect tab.attribute(css(".leg:first-child .model .land"), "d") != first_model
  expect tab.texts(css(".banner hgroup p, .toast")) == ["Voyage 60"]
  expect tab.texts(css(".account h3")).first() == "1. Three islets"
  tab.click("Today's voyage")
  expect tab.has_text(css(".toast"), "This is today's voyage.")
  tab.click("Leave the voyage")
  expect tab.address() == "/" and tab.is_visible("Finish")
}
