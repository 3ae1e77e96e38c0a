import test_tabs { BrowserTab, css, wait }
import ../playing { arc, begin_sweep, finish, ground_at, open_game, spray, sweep }
import ../rules/commission { Commission }
import ../rules/grid { Point, cell_under, center_of, centroid }
import ../rules/strokes { Strokes, land_after, land_after_all }
import ../rules/survey { mooring, survey }

with test_tabs

test "the terms follow each stroke, and the sand stays when the commission changes" {
  tab = open_game("/?chart=3&shape=ring")
  expect tab.texts(css(".terms li")) == ["1 island", "1 lagoon", "No puddles", "Not a copy"]
  expect tab.count(css(".met, .unmet")) == 0

  sweep(tab, arc(35.0, from_hour: 4, to_hour: 12))
  expect tab.texts(css(".unmet")) == ["1 lagoon (you have 0)"]
  tab.click("Crescent")
  expect tab.texts(css(".met")) == ["1 island", "No lagoon", "1 deep bay", "Not a copy"]
  tab.click("Serpent")
  expect tab.texts(css(".unmet")) == ["2 deep bays (you have 1)"]
  tab.click("Three islets")
  sweep(tab, [(135, 30), (145, 40)])
  expect tab.texts(css(".unmet")) == ["3 islands (you have 2)", "Fair shares"]
  expect tab.is_visible("Chart 3") and ground_at(tab, 46, 60) == :sand
}

test "each commission lists all of its terms" {
  tab = open_game("/?chart=3")
  for (title, terms) in [
    ("Crescent", "1 island, No lagoon, 1 deep bay, Not a copy"),
    ("Ring", "1 island, 1 lagoon, No puddles, Not a copy"),
    ("Three islets", "3 islands, No lagoon, Fair shares, Not a copy"),
    ("Serpent", "1 island, No lagoon, 2 deep bays, Not a copy"),
    ("Spectacles", "1 island, 2 lagoons, No puddles, Not a copy"),
    ("Twins", "2 islands, No lagoon, Fair shares, Not a copy"),
    ("Two atolls", "2 islands, 2 lagoons, Fair shares, No puddles, Not a copy"),
    ("Trefoil", "1 island, No lagoon, 3 deep bays, Not a copy"),
    ("Compass rose", "1 island, No lagoon, 4 deep bays, Not a copy"),
  ] {
    tab.click(title)
    expect tab.texts(css(".terms li")).join(", ") == terms
  }
}

test "a link that makes no sense starts an ordinary game" {
  tab = open_game("/?chart=-4&shape=teapot")
  expect tab.texts(css("h2")) == ["Crescent, with as much land as the model"]
}

test "a stray speck counts as an island, and is circled" {
  tab = open_game("/?chart=3&shape=ring")
  sweep(tab, [(20, 80), (100, 80)])
  tab.click("Fine nozzle")
  sweep(tab, [(130, 30), (132, 30)])
  expect tab.has_text(css(".unmet"), "1 island (you have 2)")
  expect ground_at(tab, 131, 24) == :coral and ground_at(tab, 131, 36) == :coral
}

fn has_anchor_at(tab: BrowserTab, point: Point) -> Bool {
  pixel = point * (tab.bounding_box(css("#water")).width / 160.0)
  tab.color_at(css("#water"), pixel.x, pixel.y).b == 255
}

test "a bay with a pier down its middle has its anchor in the water" {
  tab = open_game("/?chart=3&shape=crescent")
  path = arc(40.0, from_hour: 4, to_hour: 9) + [(90, 60)] + arc(40.0, from_hour: 9, to_hour: 14)
  sweep(tab, path)
  land = land_after(path)
  [bay] = Commission.crescent.deep_bays(survey(land)) else panic("that isn't one bay")
  expect cell_under(centroid(bay)) is some(on_pier) and land[on_pier]
  expect not has_anchor_at(tab, centroid(bay)) and has_anchor_at(tab, center_of(mooring(bay)))
}

// With the broad nozzle these leave 2,190, 2,400 and 2,374 cells.
const letter_y: Strokes = [[(28, 27), (83, 50), (126, 24)], [(71, 43), (79, 109)]]
const flat_tee: Strokes = [[(14, 28), (133, 31)], [(77, 27), (82, 103)]]
const cross: Strokes = [[(77, 10), (79, 108)], [(30, 61), (128, 61)]]

test "a Y gets three anchors, and wins the Trefoil a seal once it's been poured" {
  set_time_limit(120s)
  tab = open_game("/?chart=2&shape=trefoil")
  expect tab.texts(css("hgroup > *")) == [
    "Trefoil, with as much land as the model",
    "Three fleets won't share an anchorage. Stretch out three long arms.",
  ]
  spray(tab, letter_y, :broad)
  expect tab.texts(css(".met")) == ["1 island", "No lagoon", "3 deep bays", "Not a copy"]
  bays = Commission.trefoil.deep_bays(survey(land_after_all(letter_y, :broad)))
  expect bays.count(bay => has_anchor_at(tab, center_of(mooring(bay)))) == 3

  tab.click("Finish")
  expect tab.count(css(".earned")) == 0
  tab.click("Skip to the count")
  expect tab.texts(css(".reckoning div"))[..2] == ["Model 2,189 cells", "Your land 2,190 cells"]
  expect tab.texts(css(".verdict h3")) == ["0.1% over"]
  expect tab.count(css(".earned")) == 1 and tab.count(css(`[aria-label="Trefoil"] .seal-gold`)) == 1
  tab.click("Dare a friend")
  expect (tab.copied() else "").ends_with("?chart=2&shape=trefoil")

  tab.click("Logbook")
  expect tab.texts(css("tbody .shape")) == ["Trefoil"]
  tab.reload()
  expect tab.attribute("Trefoil", "data-tip") == "Trefoil: Gold seal"
  tab.click("Logbook")
  expect tab.texts(css("tbody .shape")) == ["Trefoil"] and tab.count(css(".damaged")) == 0
}

test "a trefoil with a shallow third bay is refused, with no area shown and nothing logged" {
  tab = open_game("/?chart=2&shape=trefoil")
  spray(tab, flat_tee, :broad)
  tab.click("Finish")
  expect tab.texts(css(".unmet")) == ["3 deep bays (you have 2)"]
  expect tab.has_text(css(".refusal"), "Too few deep bays.")
  expect not tab.screen().contains("cells") and not tab.screen().contains("%")
  expect tab.stored(:local, "logbook") is none
}

test "a cross is refused as a Trefoil, and its land is then scored as a Compass rose" {
  set_time_limit(120s)
  tab = open_game("/?chart=3&shape=trefoil")
  spray(tab, cross, :broad)
  tab.click("Finish")
  expect tab.texts(css(".unmet")) == ["3 deep bays (you have 4)"]
  expect tab.has_text(css(".refusal"), "Too many deep bays.")

  tab.click("Compass rose")
  finish(tab)
  expect tab.texts(css(".reckoning div"))[..2] == ["Model 2,318 cells", "Your land 2,374 cells"]
  expect tab.texts(css(".verdict")) == ["2.5% over Silver seal. Come within 2% for gold."]
}

test "a Y with a pool is refused for its lagoon, and with a speck too, for its islands" {
  set_time_limit(120s)
  tab = open_game("/?chart=3&shape=trefoil")
  spray(tab, letter_y, :broad)
  tab.click("Dredge")
  tab.click("Fine nozzle")
  begin_sweep(tab, [(76, 49)])
  wait(1s)
  tab.pointer_up()
  tab.click("Finish")
  expect tab.has_text(css(".refusal"), "Too many lagoons.")

  tab.click("Spray")
  sweep(tab, [(140, 90), (142, 90)])
  tab.click("Finish")
  expect tab.has_text(css(".refusal"), "Too many islands.")
}

test "Next commission goes from Two atolls to Trefoil, to Compass rose, and round to Crescent" {
  set_time_limit(180s)
  tab = open_game("/?chart=3&shape=two_atolls")
  for left in [20, 90] {
    sweep(tab, [(left, 35), (left + 50, 35), (left + 50, 85), (left, 85), (left, 35)])
  }

  for (title, strokes) in [("Trefoil", letter_y), ("Compass rose", cross), ("Crescent", [])] {
    finish(tab)
    tab.click("Next commission")
    expect tab.texts(css("h2")) == ["{title}, with as much land as the model"]
    spray(tab, strokes, :broad)
  }
}

test "all nine commissions, in order, and today's voyage can be pressed on the narrowest phone" {
  set_time_limit(120s)
  tab = open_game("/?chart=3")
  tab.resize(320, 640)
  expect not tab.overflows_horizontally(css("html"))
  boxes = tab.bounding_boxes(css(".offers button"))
  expect boxes.size == 10 and boxes.all(box => box.x >= 0.0 and box.x + box.width <= 320.0)
  expect boxes.all(box => box.width >= 24.0 and boxes.count(other => box.overlaps(other)) == 1)
  for i, emblem in tab.bounding_boxes(css(".choices .emblem")) {
    expect boxes[i].x <= emblem.x and emblem.x + emblem.width <= boxes[i].x + boxes[i].width
  }

  for i, title in [
    "Crescent", "Ring", "Three islets", "Serpent", "Spectacles", "Twins", "Two atolls", "Trefoil",
    "Compass rose",
  ] {
    tab.click(css(".choices button:nth-child({i + 1})"))
    expect tab.texts(css("h2")) == ["{title}, with as much land as the model"]
  }

  tab.click("Today's voyage")
  expect tab.is_visible("Leg 1 of 6")
}
