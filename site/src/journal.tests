import random
import test_tabs { BrowserTab, css, wait }
import ./bookkeeping { strike_out_entry, voyage_rows }
import ./playing { arc, finish, open_game, play_ring, sweep }
import ./sailing { bearing, play }

with test_tabs

// A browser that's killed keeps its files, but its texts may go back to what they once were.
fn crash(tab: BrowserTab, back_to: Text?, address: Str) {
  wait(2s)
  tab.store(:local, "logbook", back_to, is_heard: false)
  tab.visit(address)
  wait(1s)
}

// Each entry and each voyage, as the logbook lists it.
fn logbook_rows(tab: BrowserTab) -> List<Text> {
  tab.click("Logbook")
  rows = tab.texts(css("tbody tr"))
  tab.click("Harbor")
  rows
}

test "a crash undoes nothing that was done to the logbook, however far back the texts go" {
  set_time_limit(300s)
  var rng = random.new(each(1, 2))
  tab = open_game("/?voyage=1")
  var texts: List<Text?> = [none], legs = 0
  for step, deed in [0] + rng.sample([0, 0, 1, 2], 4) {
    match deed {
      0 => {
        legs += 1
        play(tab, legs)
      }
      1 => {
        tab.visit("/?chart={10 + step}&shape=ring")
        play_ring(tab, 45.0)
      }
      else => strike_out_entry(tab, 1)
    }

    (rows, text) = (logbook_rows(tab), tab.stored(:local, "logbook"))
    crash(tab, texts[rng.below(texts.size)], "/?voyage=1")
    expect logbook_rows(tab) == rows and tab.is_visible("Chart {legs + 1}")
    expect bearing(tab) == "Voyage 1 Leg {legs + 1} of 6, {[100, 196, 289][legs - 1]} points"
    texts.push(text)
  }
}

test "two tabs that open after a crash both go on from the leg that it took, and lose nothing" {
  set_time_limit(180s)
  first = open_game("/?voyage=1")
  play(first, 1)
  crash(first, none, "/?voyage=1")
  second = open_game("/?chart=10&shape=ring")
  sweep(second, arc(45.0))
  play(first, 2)
  finish(second)
  crash(second, none, "/?voyage=1")
  expect bearing(second) == "Voyage 1 Leg 3 of 6, 196 points" and logbook_rows(second).size == 4
}

test "a damaged spare copy costs nothing, and the next save replaces it" {
  set_time_limit(180s)
  tab = open_game("/?voyage=1")
  play(tab, 1)
  wait(2s)
  tab.store_file("logbook.spare", each("waterlogged".bytes, [0xff, 0xfe]))
  tab.reload()
  play(tab, 2)
  crash(tab, none, "/?voyage=1")
  expect bearing(tab) == "Voyage 1 Leg 3 of 6, 196 points"
}

test "the spare copy brings back a logbook that's cut short, or a damaged voyage" {
  set_time_limit(180s)
  tab = open_game("/?voyage=1")
  play(tab, 1)
  tab.click("Next leg")
  play(tab, 2)
  wait(2s)
  sound = tab.stored(:local, "logbook") else panic("nothing was saved")
  damaged = each(sound.first_bytes(sound.size - 2), sound.replace(`"number":1`, `"number":"one"`))
  tab.store(:local, "logbook", damaged)
  tab.visit("/?voyage=1")
  wait(1s)
  expect bearing(tab) == "Voyage 1 Leg 3 of 6, 196 points"
  tab.click("Logbook")
  expect voyage_rows(tab) == ["Voyage 1 2 of 6 196 Open"]
  expect tab.texts(css("tbody .shape")) == ["Ring", "Crescent"] and tab.is_visible(css(".damaged"))

  tab.click("Harbor")
  play(tab, 3)
  expect tab.is_visible("2,391 cells") and tab.is_visible("This leg earns 93 points.")
  tab.reload()
  expect bearing(tab) == "Voyage 1 Leg 4 of 6, 289 points"
  tab.click("Logbook")
  expect tab.texts(css("tbody .shape")) == ["Three islets", "Ring", "Crescent"]
  expect tab.count(css(".damaged")) == 0 and tab.stored(:local, "logbook.replaced") == damaged
}
