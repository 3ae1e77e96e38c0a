import test_tabs { css }
import ../playing { arc, begin_sweep, finish, ground_at, open_game, play_ring, point, spray, sweep }
import ../rules/grid { area, cells_of }
import ../rules/order { Order }
import ../rules/runs { runs_of }
import ../rules/shapes { pulled_apart }
import ../rules/strokes { land_after, looped_tracing }

with test_tabs

test "the wrong shape is refused with no hint of its size, and can be mended" {
  tab = open_game("/?chart=3&shape=ring")
  tab.click("Finish")
  expect tab.is_visible("There's no dry land yet. Sweep the jet across your water.")
  sweep(tab, arc(35.0, from_hour: 3))
  tab.click("Finish")
  expect tab.is_visible("Too few lagoons. A lagoon needs dry land all the way round.")
  expect not tab.screen().contains("cells") and not tab.screen().contains("%")

  sweep(tab, arc(35.0, to_hour: 3))
  expect tab.count(css(".refusal")) == 0
  finish(tab)
  expect tab.screen().contains("cells") and tab.screen().contains("%")
}

test "after a refusal, the advice follows each stroke until every term is met" {
  tab = open_game("/?chart=3&shape=twins")
  sweep(tab, [(20, 30), (140, 30)])
  tab.click("Finish")
  expect tab.texts(css(".refusal")) == ["Too few islands. Spray another, or dredge a channel."]
  sweep(tab, [(70, 90), (85, 90)])
  expect tab.texts(css(".refusal"))
    == ["The shares aren't fair. No island may be over three times the size of another."]
  sweep(tab, [(20, 90), (140, 90)])
  expect tab.count(css(".refusal, .unmet")) == 0
  expect tab.texts(css(".met")) == ["2 islands", "No lagoon", "Fair shares", "Not a copy"]
}

test "a tracing in two halves is refused with advice that suits it, and isn't logged" {
  set_time_limit(180s)
  tab = open_game("/?chart=2&shape=twins")
  tab.click("Fine nozzle")
  halves = pulled_apart(Order(2, :twins).model_land, x => if x < 80 { -6 } else { 6 })
  for run in runs_of(cells_of(halves)) {
    if run.row % 3 == 0 and run.size() > 4 {
      sweep(tab, [(run.from + 1, run.row), (run.to - 2, run.row)])
    }
  }

  tab.click("Finish")
  expect tab.texts(css(".unmet")) == ["Not a copy"]
  expect tab.texts(css(".refusal"))
    == ["That's too like the model, whole or in pieces. Give your land a shape of its own."]
  expect tab.stored(:local, "logbook") is none
}

// All that the page says, but for the chart's number, while a ring is made and is refused as other
// shapes.
fn screens_before_scoring(chart: Int, radius: F64) -> List<Text> {
  tab = open_game("/?chart={chart}&shape=ring")
  var screens = List<Text>()
  begin_sweep(tab, arc(radius))
  screens.push(tab.screen())
  tab.pointer_up()
  screens.push(tab.screen())
  for title in ["Crescent", "Spectacles", "Two atolls"] {
    tab.click(title)
    tab.click("Finish")
    expect tab.count(css(".refusal")) == 1
    screens.push(tab.screen())
  }

  tab.close()
  screens.map(screen => screen.replace("Chart {chart}", "").replace("chart={chart}", ""))
}

// The larger ring is far too much land for chart 10, wins gold on chart 2, and is half of chart 12.
test "until the score, the page reads the same whatever the size of the model or the land" {
  set_time_limit(180s)
  just_right = screens_before_scoring(2, 45.0)
  expect screens_before_scoring(10, 45.0) == just_right
  expect screens_before_scoring(12, 45.0) == just_right
  expect screens_before_scoring(2, 25.0) == just_right
}

test "a ring that's too large has a surplus, which leaves out its lagoon" {
  tab = open_game("/?chart=10&shape=ring")
  play_ring(tab, 45.0)
  expect area(Order(10, :ring).model_land) == 1804 and area(land_after(arc(45.0))) == 2228
  expect tab.texts(css(".reckoning div")) == [
    "Model 1,804 cells",
    "Your land 2,228 cells",
    "Surplus 424 cells",
    "Lagoon, not counted 4,749 cells",
  ]
  expect tab.texts(css(".verdict")) == ["23.6% over No seal this time. Come within 12% for bronze."]
}

test "the same ring falls a little short of a larger model" {
  tab = open_game("/?chart=3&shape=ring")
  play_ring(tab, 45.0)
  expect area(Order(3, :ring).model_land) == 2318
  expect tab.texts(css(".reckoning .miss")) == ["Shortage 90 cells"]
  expect tab.texts(css(".verdict")) == ["3.9% short Silver seal. Come within 2% for gold."]
}

test "finished land can't be changed, and the next commission starts afresh" {
  tab = open_game("/?chart=3&shape=ring")
  play_ring(tab, 35.0)
  sweep(tab, [(70, 60), (90, 60)])
  expect ground_at(tab, 80, 60) == :water

  tab.click("Next commission")
  expect tab.texts(css("h2")) == ["Three islets, with as much land as the model"]
  expect not tab.is_visible("Chart 3") and tab.address() == "/"
  expect ground_at(tab, 80, 25) == :water and tab.is_disabled("Undo")
}

test "finishing in the middle of a stroke counts its sand, and the rest of the drag adds none" {
  tab = open_game("/?chart=3&shape=ring")
  begin_sweep(tab, arc(45.0))
  tab.press("ctrl+enter")
  point(tab, 80, 60)
  tab.pointer_up()
  tab.click("Skip to the count")
  expect tab.texts(css(".reckoning div"))[1] == "Your land 2,228 cells"
  expect ground_at(tab, 80, 40) == :water
}

test "a dare links to the same chart and commission" {
  tab = open_game()
  tab.click("Ring")
  play_ring(tab, 35.0)
  tab.click("Dare a friend")
  (_, query) = (tab.copied() else "").cut('?')
  friend = open_game("/?{query else ""}")
  expect friend.texts(css("h2, figcaption")) == tab.texts(css("h2, figcaption"))
}

test "on a phone, both charts and the verdict are in view together" {
  tab = open_game("/?chart=3&shape=ring")
  tab.resize(390, 844)
  play_ring(tab, 35.0)
  verdict = tab.bounding_box(css(".verdict"))
  expect tab.bounding_box(css("#model")).y >= 0.0 and verdict.y + verdict.height <= 844.0
}

test "a tracing with a loop added is refused, with no area shown and nothing logged" {
  set_time_limit(180s)
  tab = open_game("/?chart=3&shape=ring")
  spray(tab, looped_tracing(), :fine)
  expect tab.texts(css(".unmet")) == ["Not a copy"]
  tab.click("Finish")
  expect tab.has_text(css(".refusal"), "too like the model")
  expect tab.count(css(".verdict, .reckoning")) == 0 and tab.stored(:local, "logbook") is none
}
