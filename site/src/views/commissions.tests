import test_tabs { BrowserTab, css }
import ../playing { arc, ground_at, land_after, open_game, sweep }
import ../rules/commission { Commission }
import ../rules/grid { Point, cell_under, center_of, centroid }
import ../rules/survey { mooring, survey }

with test_tabs

test "the terms follow each stroke, and the sand stays when the commission changes" {
  tab = open_game("/?chart=3&shape=ring")
  expect tab.texts(css(".terms li")) == ["1 island", "1 lagoon", "No puddles", "Not a copy"]
  expect tab.count(css(".met, .unmet")) == 0

  sweep(tab, arc(35.0, from_hour: 4, to_hour: 12))
  expect tab.texts(css(".unmet")) == ["1 lagoon (you have 0)"]
  tab.click("Crescent")
  expect tab.texts(css(".met")) == ["1 island", "No lagoon", "1 deep bay", "Not a copy"]
  tab.click("Serpent")
  expect tab.texts(css(".unmet")) == ["2 deep bays (you have 1)"]
  tab.click("Three islets")
  sweep(tab, [(135, 30), (145, 40)])
  expect tab.texts(css(".unmet")) == ["3 islands (you have 2)", "Fair shares"]
  expect tab.is_visible("Chart 3") and ground_at(tab, 46, 60) == :sand
}

test "each commission lists all of its terms" {
  tab = open_game("/?chart=3")
  for (title, terms) in [
    ("Crescent", "1 island, No lagoon, 1 deep bay, Not a copy"),
    ("Ring", "1 island, 1 lagoon, No puddles, Not a copy"),
    ("Three islets", "3 islands, No lagoon, Fair shares, Not a copy"),
    ("Serpent", "1 island, No lagoon, 2 deep bays, Not a copy"),
    ("Spectacles", "1 island, 2 lagoons, No puddles, Not a copy"),
    ("Twins", "2 islands, No lagoon, Fair shares, Not a copy"),
    ("Two atolls", "2 islands, 2 lagoons, Fair shares, No puddles, Not a copy"),
    ("Trefoil", "1 island, No lagoon, 3 deep bays, Not a copy"),
    ("Compass rose", "1 island, No lagoon, 4 deep bays, Not a copy"),
  ] {
    tab.click(title)
    expect tab.texts(css(".terms li")).join(", ") == terms
  }
}

test "a link that makes no sense starts an ordinary game" {
  tab = open_game("/?chart=-4&shape=teapot")
  expect tab.texts(css("h2")) == ["Crescent, with as much land as the model"]
}

test "a stray speck counts as an island, and is circled" {
  tab = open_game("/?chart=3&shape=ring")
  sweep(tab, [(20, 80), (100, 80)])
  tab.click("Fine nozzle")
  sweep(tab, [(130, 30), (132, 30)])
  expect tab.has_text(css(".unmet"), "1 island (you have 2)")
  expect ground_at(tab, 131, 24) == :coral and ground_at(tab, 131, 36) == :coral
}

fn has_anchor_at(tab: BrowserTab, point: Point) -> Bool {
  pixel = point * (tab.bounding_box(css("#water")).width / 160.0)
  tab.color_at(css("#water"), pixel.x, pixel.y).b == 255
}

test "a bay with a pier down its middle has its anchor in the water" {
  tab = open_game("/?chart=3&shape=crescent")
  path = arc(40.0, from_hour: 4, to_hour: 9) + [(90, 60)] + arc(40.0, from_hour: 9, to_hour: 14)
  sweep(tab, path)
  land = land_after(path)
  [bay] = Commission.crescent.deep_bays(survey(land)) else panic("that isn't one bay")
  expect cell_under(centroid(bay)) is some(on_pier) and land[on_pier]
  expect not has_anchor_at(tab, centroid(bay)) and has_anchor_at(tab, center_of(mooring(bay)))
}
