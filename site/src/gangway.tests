import test_tabs { css, open_blank_tab, wait }
import ./playing { arc, ground_at, open_game, play_ring, sweep }
import ./sailing { bearing, lands, logbook_of }

with test_tabs

// A test's clock starts at 09:00 UTC on 1 March 2027.
test "today's voyage goes by the player's own calendar" {
  set_time_limit(120s)
  (zone, number) = each(("Europe/London", 60), ("Pacific/Honolulu", 59))
  tab = open_blank_tab()
  tab.set_time_zone(zone)
  tab.visit("/")
  tab.click("Today's voyage")
  expect bearing(tab) == "Voyage {number} Leg 1 of 6, 0 points"
  expect tab.address() == "/?voyage={number}"
}

test "neither midnight nor a reload ends a voyage, but the next day offers the next" {
  set_time_limit(120s)
  (sailing, ashore) = (open_game(), open_game())
  sailing.click("Today's voyage")
  wait(16h)
  expect bearing(sailing) == "Voyage 60 Leg 1 of 6, 0 points"
  sailing.reload()
  expect bearing(sailing) == "Voyage 60 Leg 1 of 6, 0 points"
  ashore.click("Today's voyage")
  expect bearing(ashore) == "Voyage 61 Leg 1 of 6, 0 points"
}

test "setting out asks before it discards land, which Undo can't bring into the voyage" {
  set_time_limit(120s)
  tab = open_game("/?chart=3&shape=ring")
  sweep(tab, [(30, 30), (130, 30)])
  sweep(tab, [(30, 80), (130, 80)])
  tab.click("Finish")
  tab.click("Today's voyage")
  tab.click("Cancel")
  expect tab.is_visible("Chart 3") and ground_at(tab, 80, 30) == :sand
  expect tab.address() == "/?chart=3&shape=ring" and tab.count(css(".refusal")) == 1

  tab.click("Today's voyage")
  tab.click("Discard it")
  expect tab.is_visible("Chart 355") and ground_at(tab, 80, 30) == :water
  expect tab.is_disabled("Undo") and tab.count(css(".refusal")) == 0
}

test "leaving asks before it discards land, and goes to free play on another chart" {
  set_time_limit(120s)
  tab = open_game("/?voyage=1", book: logbook_of([(1, lands[..2])]))
  sweep(tab, [(30, 30), (130, 30)])
  tab.click("Leave the voyage")
  tab.click("Cancel")
  expect bearing(tab) == "Voyage 1 Leg 3 of 6, 196 points" and ground_at(tab, 80, 30) == :sand

  tab.click("Leave the voyage")
  tab.click("Discard it")
  expect tab.count(css(".passage")) == 0 and tab.address() == "/" and not tab.is_visible("Chart 3")
  expect ground_at(tab, 80, 30) == :water and tab.is_disabled("Undo")
  tab.click("Ring")
  expect tab.attribute("Ring", "aria-pressed") == "true" and tab.browser_messages() == []
}

test "scored land is left without a question, even during its pour, and its points are kept" {
  set_time_limit(120s)
  tab = open_game("/?voyage=1", book: logbook_of([(1, lands[..1])]))
  sweep(tab, arc(45.0))
  tab.click("Finish")
  tab.click("Leave the voyage")
  expect tab.count(css(".passage, dialog")) == 0

  tab.click("Ring")
  play_ring(tab, 45.0)
  expect tab.count(css(".earnings")) == 0 and tab.is_visible("Dare a friend")
  tab.click("Today's voyage")
  expect bearing(tab) == "Voyage 60 Leg 1 of 6, 0 points"
  tab.visit("/?voyage=1")
  expect bearing(tab) == "Voyage 1 Leg 3 of 6, 196 points"
}
