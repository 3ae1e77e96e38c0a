import test_tabs { BrowserTab, css, wait }
import ./playing { arc, begin_sweep, finish, ground_at, open_game, point, sweep }

with test_tabs

fn hold(tab: BrowserTab, key: Str, time: Duration) {
  tab.key_down(key)
  wait(time)
  tab.key_up(key)
}

test "a ring can be made and finished with the keyboard alone" {
  set_time_limit(120s)
  tab = open_game("/?chart=3&shape=ring")
  tab.focus(css("#water"))
  tab.press("1")
  tab.key_down("space")
  for arrow in ["right", "down", "left", "up"] { hold(tab, arrow, 400ms) }
  tab.key_up("space")
  expect ground_at(tab, 88, 60) == :sand and ground_at(tab, 88, 68) == :water
  tab.press("ctrl+enter")
  tab.press("enter")
  expect tab.count(css(".verdict")) == 1
}

test "the jet shuts when the focus leaves the chart" {
  tab = open_game()
  tab.focus(css("#water"))
  tab.key_down("space")
  tab.press("tab")
  wait(1s)
  expect ground_at(tab, 84, 66) == :water and tab.count(css(".met")) == 0
}

test "Escape drops the stroke in hand, and the rest of that drag does nothing" {
  tab = open_game()
  begin_sweep(tab, [(30, 30), (130, 30)])
  tab.press("escape")
  point(tab, 130, 100)
  tab.pointer_up()
  expect ground_at(tab, 80, 30) == :water and tab.is_disabled("Undo")
}

test "the keys can't undo finished land, or finish it twice" {
  tab = open_game("/?chart=3&shape=ring")
  sweep(tab, arc(30.0))
  tab.press("ctrl+z")
  expect ground_at(tab, 80, 89) == :water
  tab.press("ctrl+shift+z")
  finish(tab)
  tab.press("ctrl+z")
  tab.press("ctrl+enter")
  expect ground_at(tab, 80, 89) == :green
  expect tab.count(css(".verdict")) == 1 and tab.count(css(".practice")) == 0
}

test "opening the logbook in the middle of a stroke shuts the jet" {
  tab = open_game()
  begin_sweep(tab, [(30, 30), (80, 30)])
  tab.press_in("Harbor", "right")
  tab.pointer_up()
  wait(3s)
  tab.click("Harbor")
  expect ground_at(tab, 50, 30) == :sand and ground_at(tab, 85, 30) == :water
}
