import test_tabs { css, wait }
import ../bookkeeping { strike_out_entry, voyage_rows }
import ../playing { ground_at, open_game, sweep }
import ../sailing { bearing, lands, logbook_of, play, spray_leg }

with test_tabs

test "the voyages are listed last begun first, and each opens where it goes on from" {
  set_time_limit(120s)
  tab = open_game("/?voyage=1", book: logbook_of([(5, lands), (1, lands[..1]), (9, lands[..3])]))
  play(tab, 2)
  tab.click("Leave the voyage")
  tab.click("Logbook")
  expect voyage_rows(tab)
    == ["Voyage 9 3 of 6 289 Open", "Voyage 1 2 of 6 196 Open", "Voyage 5 6 of 6 423 Deckhand Open"]
  expect not tab.overflows_horizontally(css(".voyages td"))

  tab.click("Open voyage 1")
  expect bearing(tab) == "Voyage 1 Leg 3 of 6, 196 points" and tab.address() == "/?voyage=1"
  expect ground_at(tab, 80, 15) == :water and tab.is_disabled("Wash it all away")
  tab.click("Logbook")
  tab.resize(320, 640)
  expect not tab.overflows_horizontally(css("html"))
  tab.click("Open voyage 5")
  expect tab.texts(css(".banner hgroup")) == ["Voyage 5 Deckhand"]
}

test "opening a voyage asks before it discards land, and keeps that of the leg in hand" {
  set_time_limit(120s)
  tab = open_game("/?voyage=1", book: logbook_of([(1, lands[..2]), (2, lands[..1])]))
  sweep(tab, [(30, 30), (130, 30)])
  tab.click("Logbook")
  tab.click("Open voyage 2")
  tab.click("Cancel")
  tab.click("Open voyage 1")
  expect bearing(tab) == "Voyage 1 Leg 3 of 6, 196 points" and ground_at(tab, 80, 30) == :sand

  tab.click("Logbook")
  tab.click("Open voyage 2")
  tab.click("Discard it")
  expect bearing(tab) == "Voyage 2 Leg 2 of 6, 100 points" and ground_at(tab, 80, 30) == :water
}

test "the logbook doesn't show a leg's points until its pour has ended" {
  set_time_limit(120s)
  tab = open_game("/?voyage=1", book: logbook_of([(7, lands[..1])]))
  spray_leg(tab, 1)
  tab.click("Finish")
  tab.click("Logbook")
  expect voyage_rows(tab) == ["Voyage 7 1 of 6 100 Open"]
  wait(5s)
  expect voyage_rows(tab) == ["Voyage 1 1 of 6 100 Open", "Voyage 7 1 of 6 100 Open"]

  tab.click("Open voyage 1")
  spray_leg(tab, 2)
  tab.click("Finish")
  tab.click("Logbook")
  expect voyage_rows(tab) == ["Voyage 1 1 of 6 100 Open", "Voyage 7 1 of 6 100 Open"]
  wait(5s)
  expect voyage_rows(tab) == ["Voyage 1 2 of 6 196 Open", "Voyage 7 1 of 6 100 Open"]
}

test "a voyage is still listed when its only entry has been struck out" {
  tab = open_game(book: logbook_of([(1, lands[..1])]))
  strike_out_entry(tab, 1)
  expect voyage_rows(tab) == ["Voyage 1 1 of 6 100 Open"] and tab.count(css(".shape, .empty")) == 0
}
