import test_tabs { css }
import ../playing { open_game }
import ../sailing { lands, logbook_of, play }

with test_tabs

test "a dare is shown on each leg, outlasts a reload, and is settled by the summary" {
  set_time_limit(300s)
  tab = open_game("/?voyage=1&beat=400")
  for leg in 1..=6 {
    if leg == 3 { tab.reload() }
    expect tab.texts(css(".dare")) == ["400 to beat"]
    play(tab, leg)
    expect tab.texts(css(".dare")) == ["400 to beat"] and tab.count("Dare a friend") == 0
    tab.click(if leg < 6 { "Next leg" } else { "See the summary" })
  }

  expect tab.texts(css(".dare")) == ["You won by 23 points. Your friend had 400."]
  tab.click("Dare a friend")
  expect (tab.copied() else "").ends_with("/?voyage=1&beat=423")
  tab.click("Another voyage")
  expect tab.count(css(".passage")) == 1 and tab.count(css(".dare")) == 0
  expect not tab.address().contains("beat")
}

test "a dare on a complete voyage is settled at once, unless its total is no good" {
  set_time_limit(120s)
  tab = open_game("/?voyage=1", book: logbook_of([(1, lands)]))
  for (total, outcome) in [
    ("423", "It's a tie, at 423 points each."),
    ("430", "You lost by 7 points. Your friend won with 430."),
    ("422", "You won by 1 point. Your friend had 422."),
    ("0", "You won by 423 points. Your friend had 0."),
    ("600", "You lost by 177 points. Your friend won with 600."),
  ] {
    tab.visit("/?voyage=1&beat={total}")
    expect tab.texts(css(".dare")) == [outcome]
  }

  for bad in ["601", "-1", "4.5", "x", ""] {
    tab.visit("/?voyage=1&beat={bad}")
    expect tab.is_visible("Deckhand") and tab.count(css(".dare")) == 0
  }
}

test "a dare stays when its own voyage is opened from the logbook, and goes with no other" {
  set_time_limit(120s)
  tab = open_game("/?voyage=1&beat=400", book: logbook_of([(1, lands[..1]), (2, lands)]))
  play(tab, 2)
  tab.click("Logbook")
  tab.click("Open voyage 1")
  expect tab.is_visible("Leg 3 of 6") and tab.texts(css(".dare")) == ["400 to beat"]
  expect tab.address() == "/?voyage=1&beat=400"

  tab.click("Logbook")
  tab.click("Open voyage 2")
  expect tab.is_visible("Deckhand")
    and tab.count(css(".dare")) == 0
    and tab.address() == "/?voyage=2"
}
