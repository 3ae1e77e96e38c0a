import json
import test_tabs { css, wait }
import ../bookkeeping { misses, strike_out_entry, voyage_rows }
import ../playing { arc, finish, ground_at, open_game, sweep }
import ../sailing { bearing, lands, logbook_of, play, spray_leg }

with test_tabs

test "a voyage's link overrides a chart and a shape, and its commission can't be changed" {
  tab = open_game("/?voyage=2&chart=3&shape=ring")
  expect bearing(tab) == "Voyage 2 Leg 1 of 6, 0 points" and tab.is_visible("Chart 7")
  expect tab.texts(css("h2")) == ["Two atolls, with as much land as the model"]
  expect tab.texts(css(".route li")).join(", ")
    == "Two atolls, Compass rose, Crescent, Ring, Three islets, Serpent"
  expect tab.count(css(".choices, .route button")) == 0

  tab.visit("/?voyage=166666")
  expect tab.is_visible("Chart 999991") and tab.texts(css(".route li")).last() == "Serpent"
}

test "a bad voyage number is ignored" {
  set_time_limit(120s)
  tab = open_game()
  for bad in ["0", "166667", "x", "", "1.5", "-1", "99999999999999999999"] {
    tab.visit("/?voyage={bad}&chart=3&shape=ring")
    expect tab.count(css(".passage")) == 0 and tab.is_visible("Chart 3")
    expect tab.attribute("Ring", "aria-pressed") == "true"
  }
}

test "six legs in order make a total and a rank, and each is logged like any game" {
  set_time_limit(300s)
  tab = open_game("/?voyage=1")
  var total = 0
  for i, (headline, points) in [
    ("Just as big!", 100), ("1.8% over", 96), ("3.2% over", 93), ("12.6% short", 74),
    ("20.0% short", 60), ("51.3% over", 0),
  ] {
    leg = i + 1
    expect bearing(tab) == "Voyage 1 Leg {leg} of 6, {total} points"
    expect tab.is_visible("Chart {leg}") and tab.count(css(".warning")) == 0
    expect tab.texts(css(".route [aria-current]")) == [tab.texts(css(".route li"))[i]]
    play(tab, leg)
    total += points
    expect tab.texts(css(".verdict h3, .earnings")) == [headline, "This leg earns {points} points."]
    expect bearing(tab) == "Voyage 1 Leg {leg} of 6, {total} points"
    expect tab.texts(css(".onward button")).size == 1 and tab.count(css(".warning")) == 0
    tab.click(if leg < 6 { "Next leg" } else { "See the summary" })
  }

  expect tab.texts(css(".banner h2, .total")) == ["Deckhand", "423 points of 600"]
  sketches = List.filled_by(6, i => tab.attribute(css(".leg:nth-child({i + 1}) .built .land"), "d"))
  expect sketches.map(path => path?.bytes.count(letter => letter == 'M') else 0)
    == [1, 2, 3, 1, 3, 2]
  tab.click("Logbook")
  expect misses(tab).reversed() == ["0.0%", "+1.8%", "+3.2%", "−12.6%", "−20.0%", "+51.3%"]
  expect voyage_rows(tab) == ["Voyage 1 6 of 6 423 Deckhand Open"]
  expect tab.count(css(".answer")) == 2 and not tab.screen().contains("too soon")
}

test "a leg whose chart was played freely is practice, though its entry was struck out" {
  set_time_limit(300s)
  tab = open_game("/?chart=2&shape=twins")
  sweep(tab, [(40, 30), (40, 90)])
  sweep(tab, [(120, 30), (120, 90)])
  finish(tab)
  strike_out_entry(tab, 1)

  tab.visit("/?voyage=1")
  play(tab, 1)
  tab.click("Next leg")
  expect tab.texts(css(".warning"))
    == ["This leg is practice, and earns 0 points. You've already had a score on its chart."]
  play(tab, 2)
  expect tab.texts(css(".verdict h3, .earnings"))
    == ["1.8% over", "This was practice, and earns 0 points."]
  for leg in 3..=6 {
    tab.click("Next leg")
    expect tab.count(css(".warning")) == 0
    play(tab, leg)
  }

  tab.click("See the summary")
  expect tab.texts(css(".total")) == ["327 points of 600"]
  expect tab.texts(css(".leg .account"))[1] == "2. Ring 1.8% over Gold seal 0 points, as practice"
  tab.click("Logbook")
  expect tab.count(css("tbody .shape")) == 5
}

test "of two tabs on one leg the first to finish counts, and striking it out changes nothing" {
  set_time_limit(300s)
  book = logbook_of([(1, lands[..1])])
  (first, second) = (open_game("/?voyage=1", book: book), open_game("/?voyage=1"))
  first.click("Finish")
  expect first.count(css(".refusal")) == 1 and first.stored(:local, "logbook") == json.encode(book)

  sweep(second, arc(30.0))
  spray_leg(first, 2)
  first.click("Finish")
  wait(3s)
  for tab in [first, second] {
    expect bearing(tab) == "Voyage 1 Leg 2 of 6, 100 points" and tab.count(css(".earned")) == 1
  }

  wait(2s)
  expect bearing(first) == "Voyage 1 Leg 2 of 6, 196 points" and first.count(css(".earned")) == 2
  expect second.texts(css(".warning"))
    == ["This try is practice. The leg was finished first in another tab."]
  finish(second)
  expect second.texts(css(".reckoning div"))[1] == "Your land 1,500 cells"
  expect second.is_visible("This was practice. The leg keeps the points that it had.")
  for tab in [first, second] {
    tab.click("Next leg")
    expect bearing(tab) == "Voyage 1 Leg 3 of 6, 196 points" and ground_at(tab, 80, 30) == :water
  }

  strike_out_entry(first, 2)
  expect first.texts(css("tbody .shape")) == ["Crescent"]
  first.reload()
  expect bearing(first) == "Voyage 1 Leg 3 of 6, 196 points"
}

test "a tab that hasn't heard that its leg was scored doesn't score it again" {
  set_time_limit(120s)
  tab = open_game("/?voyage=1", book: logbook_of([(1, lands[..1])]))
  ahead = json.encode(logbook_of([(1, [4000, 1500, 2391])]))
  tab.store(:local, "logbook", ahead, is_heard: false)
  play(tab, 2)
  expect tab.has_text(css(".earnings"), "practice") and tab.stored(:local, "logbook") == ahead
  tab.click("Next leg")
  expect bearing(tab) == "Voyage 1 Leg 4 of 6, 230 points"
}

test "a leg earns nothing once those before it have gone from the logbook" {
  set_time_limit(120s)
  tab = open_game("/?voyage=1", book: logbook_of([(1, lands[..1])]))
  tab.store(:local, "logbook", none)
  expect tab.has_text(css(".warning"), "an earlier leg has gone from the logbook")
  play(tab, 2)
  expect tab.has_text(css(".earnings"), "This earns no points.")
  tab.click("Next leg")
  expect bearing(tab) == "Voyage 1 Leg 1 of 6, 0 points"
}

test "a voyage goes on when nothing can be saved" {
  set_time_limit(120s)
  tab = open_game("/?voyage=1")
  tab.set_storage_full(true)
  for leg in 1..=2 {
    play(tab, leg)
    tab.click("Next leg")
  }

  expect bearing(tab) == "Voyage 1 Leg 3 of 6, 196 points"
}

test "the widest voyage fits any window, and so does the offer of today's" {
  set_time_limit(120s)
  tab = open_game(each("/?voyage=166664&beat=600", "/?chart=3&shape=compass_rose"))
  for (width, height) in [
    (1921, 1080), (1366, 650), (1160, 900), (770, 1100), (390, 844), (320, 640),
  ] {
    tab.resize(width, height)
    expect not tab.overflows_horizontally(css("html, .desk, .passage, .briefing"))
    boxes = tab.bounding_boxes(css(".bearing, .route li, .tally, .passage button, .offers button"))
    expect boxes.all(box => boxes.count(other => box.overlaps(other)) == 1)
  }
}
