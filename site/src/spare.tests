import random
import test_tabs { BrowserTab, css, wait }
import ./bookkeeping { strike_out_entry }
import ./playing { arc, finish, open_game, play_ring, sweep }
import ./sailing { bearing, play }

with test_tabs

// A browser that's killed keeps its files, but its texts may go back to what they once were.
fn crash(tab: BrowserTab, back_to: Text?, address: Str) {
  wait(2s)
  tab.store(:local, "logbook", back_to, is_heard: false)
  tab.visit(address)
  wait(1s)
}

// Each entry and each voyage, as the logbook lists it.
fn logbook_rows(tab: BrowserTab) -> List<Text> {
  tab.click("Logbook")
  rows = tab.texts(css("tbody tr"))
  tab.click("Harbor")
  rows
}

test "a crash undoes nothing that was done to the logbook, however far back the texts go" {
  set_time_limit(300s)
  var rng = random.new(each(1, 2))
  tab = open_game("/?voyage=1")
  var texts: List<Text?> = [none], legs = 0
  for step, deed in [0] + rng.sample([0, 0, 1, 2], 4) {
    match deed {
      0 => {
        legs += 1
        play(tab, legs)
      }
      1 => {
        tab.visit("/?chart={10 + step}&shape=ring")
        play_ring(tab, 45.0)
      }
      else => strike_out_entry(tab, 1)
    }

    (rows, text) = (logbook_rows(tab), tab.stored(:local, "logbook"))
    crash(tab, texts[rng.below(texts.size)], "/?voyage=1")
    expect logbook_rows(tab) == rows and tab.is_visible("Chart {legs + 1}")
    expect bearing(tab) == "Voyage 1 Leg {legs + 1} of 6, {[100, 196, 289][legs - 1]} points"
    texts.push(text)
  }
}

test "two tabs that open after a crash both go on from the leg that it took, and lose nothing" {
  set_time_limit(180s)
  first = open_game("/?voyage=1")
  play(first, 1)
  crash(first, none, "/?voyage=1")
  second = open_game("/?chart=10&shape=ring")
  sweep(second, arc(45.0))
  play(first, 2)
  finish(second)
  crash(second, none, "/?voyage=1")
  expect bearing(second) == "Voyage 1 Leg 3 of 6, 196 points" and logbook_rows(second).size == 4
}

test "a damaged spare copy costs nothing, and the next save replaces it" {
  set_time_limit(180s)
  tab = open_game("/?voyage=1")
  play(tab, 1)
  wait(2s)
  tab.store_file(key, each("waterlogged".bytes, [0xff, 0xfe]))
  tab.reload()
  play(tab, 2)
  crash(tab, none, "/?voyage=1")
  expect bearing(tab) == "Voyage 1 Leg 3 of 6, 196 points"
}
