import test_tabs { BrowserTab, css, wait }
import ./playing {
  arc, begin_sweep, finish, ground_at, open_game, pixel_of, play_ring, point, sweep,
}

with test_tabs

test "both charts have the same scale in any window" {
  tab = open_game()
  for (width, height) in [(1280, 800), (1921, 1080), (801, 1100), (844, 390), (320, 640)] {
    tab.resize(width, height)
    (model, water) = (tab.bounding_box(css("#model")), tab.bounding_box(css("#water")))
    expect model.width.is_near(water.width, 0.02) and model.height.is_near(water.height, 0.02)
    expect (model.width / 160.0).is_near(model.height / 120.0, 0.001)
    expect not tab.overflows_horizontally(css("html"))
  }
}

test "a sweep leaves land where it went, and hovering leaves none" {
  tab = open_game()
  sweep(tab, [(30, 30), (130, 30)])
  point(tab, 130, 90)
  expect ground_at(tab, 30, 30) == :sand and ground_at(tab, 80, 30) == :sand
  expect ground_at(tab, 80, 42) == :water and ground_at(tab, 130, 60) == :water
}

test "the broad nozzle covers more than the fine one, and the dredge cuts through" {
  tab = open_game()
  tab.click("Fine nozzle")
  sweep(tab, [(30, 30), (130, 30)])
  tab.click("Broad nozzle")
  sweep(tab, [(30, 80), (130, 80)])
  expect ground_at(tab, 80, 35) == :water and ground_at(tab, 80, 85) == :sand
  tab.click("Dredge")
  sweep(tab, [(80, 50), (80, 110)])
  expect ground_at(tab, 80, 80) == :water and ground_at(tab, 50, 80) == :sand
}

test "holding the jet still heaps sand outward, until the tab is left" {
  tab = open_game()
  begin_sweep(tab, [(80, 60)])
  expect ground_at(tab, 85, 60) == :water
  wait(1s)
  expect ground_at(tab, 85, 60) == :sand
  tab.hide()
  tab.show()
  point(tab, 130, 60)
  expect ground_at(tab, 110, 60) == :water
}

test "Undo takes back one stroke, or a wash, and Redo brings it back" {
  tab = open_game()
  expect tab.is_disabled("Undo") and tab.is_disabled("Redo") and tab.is_disabled("Wash it all away")
  sweep(tab, [(30, 30), (130, 30)])
  sweep(tab, [(30, 80), (80, 80), (130, 80)])
  tab.click("Undo")
  expect ground_at(tab, 50, 30) == :sand and ground_at(tab, 50, 80) == :water
  tab.click("Redo")
  tab.click("Wash it all away")
  expect ground_at(tab, 50, 30) == :water
  tab.click("Undo")
  expect ground_at(tab, 50, 30) == :sand and ground_at(tab, 50, 80) == :sand
}

test "no sand falls while the pointer is off the chart" {
  tab = open_game()
  sweep(tab, [(10, 20), (-5, 20), (-5, 100), (10, 100), (50, 100)])
  expect ground_at(tab, 4, 60) == :water and ground_at(tab, 10, 60) == :water
  expect ground_at(tab, 30, 100) == :sand
}

test "a second finger neither moves the jet nor shuts it, and an interrupted touch keeps its sand" {
  tab = open_game()
  water = css("#water")
  ((left, top), (right, bottom)) = (pixel_of(tab, 30, 30), pixel_of(tab, 130, 90))
  tab.finger_down(water, left, top)
  tab.finger_down(water, left, bottom, finger: 2)
  tab.finger_move(water, right, bottom, finger: 2)
  tab.finger_up(finger: 2)
  tab.finger_move(water, right, top)
  tab.cancel_touch()
  wait(3s)
  expect ground_at(tab, 80, 30) == :sand and ground_at(tab, 137, 30) == :water
  expect ground_at(tab, 80, 90) == :water and ground_at(tab, 30, 60) == :water
}

test "the browser asks before unfinished land is left, and at no other time" {
  set_time_limit(180s)
  tab = open_game("/?chart=3&shape=ring")
  tab.reload()
  play_ring(tab, 30.0)
  tab.reload()
  expect tab.browser_messages() == []

  sweep(tab, [(30, 30), (130, 30)])
  tab.reload()
  expect tab.browser_messages() == ["Leave site?"]

  sweep(tab, [(30, 30), (130, 30)])
  tab.click("Logbook")
  tab.reload()
  expect tab.browser_messages() == ["Leave site?", "Leave site?"]
}

test "the shortcuts rest while the help is open" {
  tab = open_game()
  tab.click("How to play")
  tab.press("d")
  tab.click("Close")
  expect tab.attribute("Dredge", "aria-pressed") == "false"
  tab.press("d")
  expect tab.attribute("Dredge", "aria-pressed") == "true"
}

fn chosen_tools(tab: BrowserTab) -> List<Text> {
  tools: List<Text> = ["Spray", "Dredge", "Fine nozzle", "Medium nozzle", "Broad nozzle"]
  tools.filter(tool => tab.attribute(tool, "aria-pressed") == "true")
}

test "the shortcuts rest in the logbook, and a new chart keeps the nozzle but not the dredge" {
  set_time_limit(120s)
  tab = open_game("/?chart=3&shape=ring")
  sweep(tab, arc(45.0))
  tab.click("Logbook")
  for key in ["ctrl+z", "ctrl+enter", "d", "3"] { tab.press(key) }
  expect tab.is_visible(css(".empty")) and tab.stored(:local, "logbook") is none
  tab.click("Harbor")
  expect ground_at(tab, 80, 15) == :sand and chosen_tools(tab) == ["Spray", "Medium nozzle"]

  for key in ["d", "3"] { tab.press(key) }
  expect chosen_tools(tab) == ["Dredge", "Broad nozzle"]
  finish(tab)
  expect tab.is_visible("3.9% short")
  tab.click("Next commission")
  expect chosen_tools(tab) == ["Spray", "Broad nozzle"]
}

test "random steps break nothing" {
  set_time_limit(120s)
  open_game().run_random_steps(30)
}

test "nor do they in a voyage" {
  set_time_limit(120s)
  open_game("/?voyage=1&beat=400").run_random_steps(30)
}
