import json
import test_tabs { css }
import ./bookkeeping { misses, strike_out_entry }
import ./playing { arc, finish, ground_at, open_game, play_ring, sweep }

with test_tabs

test "an entry has the chart and the commission that were finished, and that land's lagoons" {
  tab = open_game("/?chart=3&shape=ring")
  sweep(tab, arc(35.0, from_hour: 4))
  tab.click("Finish")
  tab.click("Crescent")
  finish(tab)
  saved = json.decode<Logbook>(tab.stored(:local, "logbook") else panic("nothing was saved"))
  expect saved.entries is [entry]
    and entry.chart == 3
    and entry.commission == :crescent
    and entry.lagoons == 0
}

test "two tabs write in one logbook, and an entry can be struck out" {
  set_time_limit(120s)
  (first, second) = (open_game("/?chart=3&shape=ring"), open_game("/?chart=10&shape=ring"))
  sweep(first, arc(45.0))
  play_ring(second, 45.0)
  finish(first)
  second.click("Logbook")
  expect misses(second) == ["−3.9%", "+23.6%"]
  second.click("Strike out no. 2")
  second.click("Cancel")
  strike_out_entry(second, 1)
  first.click("Logbook")
  expect misses(first) == ["−3.9%"]
}

test "a try at a chart that was struck out is practice, even after a reload" {
  set_time_limit(180s)
  tab = open_game("/?chart=3&shape=ring")
  play_ring(tab, 30.0)
  expect tab.is_visible("35.3% short") and tab.count(css(".practice")) == 0
  strike_out_entry(tab, 1)
  tab.reload()
  play_ring(tab, 45.0)
  expect tab.is_visible("3.9% short") and tab.count(css(".practice")) == 1
  expect tab.attribute("Ring", "data-tip") == "Ring" and tab.count(css(".earned")) == 0
  tab.click("Logbook")
  expect tab.is_visible(css(".empty"))

  tab.visit("/?chart=2&shape=ring")
  play_ring(tab, 45.0)
  tab.click("Logbook")
  expect tab.texts(css("tbody tr")) == ["Ring 1 2,189 2,228 3.3× 1 +1.8% Gold seal"]
}

// As it was saved before the logbook remembered the charts that were struck out.
const three_entries = `{"entries":[`
  + `{"chart":1,"commission":"twins","score":{"model_area":2000,"built_area":1900},"coast":400,"lagoons":0,"sketch":""},`
  + `{"chart":3,"commission":"ring","score":{"model_area":2318,"built_area":1500},"coast":800,"lagoons":1,"sketch":""},`
  + `{"chart":5,"commission":"serpent","score":{"model_area":2000,"built_area":2200},"coast":600,"lagoons":0,"sketch":""}`
  + `]}`

test "an older logbook opens whole, and a chart that's struck out of it is practice in another tab" {
  set_time_limit(120s)
  (reader, player) = (open_game(), open_game("/?chart=3&shape=ring"))
  reader.store(:local, "logbook", three_entries)
  reader.click("Logbook")
  expect misses(reader) == ["+10.0%", "−35.3%", "−5.0%"]
  expect reader.count(css(".damaged")) == 0

  sweep(player, arc(45.0))
  reader.click("Strike out no. 2")
  expect reader.has_text(css("dialog"), "any later try at its chart will be practice.")
  reader.click("Strike it out")
  finish(player)
  expect player.count(css(".practice")) == 1
  expect misses(reader) == ["+10.0%", "−5.0%"]
  expect reader.count(css(".damaged")) == 0
}

test "a tab that hasn't heard of a struck-out chart doesn't log it" {
  tab = open_game("/?chart=3&shape=ring")
  saved = `{"entries":[],"struck_out":[3]}`
  tab.store(:local, "logbook", saved, is_heard: false)
  play_ring(tab, 45.0)
  expect tab.count(css(".practice")) == 1 and tab.stored(:local, "logbook") == saved
}

test "a refusal isn't logged, and the sand waits while the logbook is read" {
  tab = open_game("/?chart=3&shape=ring")
  sweep(tab, [(40, 60), (120, 60)])
  tab.click("Finish")
  tab.click("Logbook")
  expect tab.has_text(css(".empty"), "Nothing is logged yet")
  tab.click("Harbor")
  expect ground_at(tab, 80, 60) == :sand
}
