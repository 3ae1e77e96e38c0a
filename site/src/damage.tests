// A damaged logbook, on the page. rules/logbook.tests has what can be salvaged from one, and the
// scripts in test/ have what happens when a real browser runs out of room.
import json
import random
import test_tabs { css, wait }
import ./bookkeeping { misses, voyage_rows }
import ./playing { open_game, play_ring }
import ./rules/logbook { Entry }
import ./rules/score { Score }
import ./sailing { bearing, lands, logbook_of, play }

with test_tabs

test "a score is still given when the logbook is damaged and nothing can be saved" {
  tab = open_game("/?chart=3&shape=ring")
  tab.store(:local, "logbook", "waterlogged")
  tab.set_storage_full(true)
  play_ring(tab, 45.0)
  expect tab.is_visible("3.9% short") and tab.count(css(".practice")) == 0
}

// The second entry's commission is one that a later version of the page might have added.
const partly_readable = `{"entries":[`
  + `{"chart":1,"commission":"twins","score":{"model_area":2000,"built_area":1900},"coast":400,"lagoons":0},`
  + `{"chart":2,"commission":"trident","score":{"model_area":2000,"built_area":1800},"coast":400,"lagoons":0}`
  + `]}`

test "an entry that can't be read doesn't take the others with it, and the player is told" {
  set_time_limit(120s)
  tab = open_game("/?chart=3&shape=ring")
  tab.store(:local, "logbook", partly_readable)
  tab.click("Logbook")
  expect misses(tab) == ["−5.0%"] and tab.count(css(".damaged")) == 1

  tab.click("Harbor")
  play_ring(tab, 45.0)
  tab.reload()
  tab.click("Logbook")
  expect misses(tab) == ["−3.9%", "−5.0%"]
  expect tab.count(css(".damaged")) == 0
  expect tab.stored(:local, "logbook.replaced") == partly_readable
}

// Each replaces some of an entry's saved text.
const damages: List<(Text, Text)> = [
  (`"ring"`, `"trident"`),
  (`"built_area":500`, `"built_area":0`),
  (`"coast":`, `"coast":-`),
  (`"score"`, `"marks"`),
  (`"lagoons":1`, `"lagoons":null`),
]

test "whichever entries are damaged, the logbook has the first sound one for each chart" {
  set_time_limit(120s)
  tab = open_game()
  tab.click("Logbook")
  var rng = random.new(1)
  for _ in 0..30 {
    var texts = List<Text>(), model_by_chart = Map<Int, Text>()
    for model_area in 100..100 + rng.below(6) {
      (chart, score) = (1 + rng.below(6), Score { model_area, built_area: 500 })
      text = json.encode(Entry { chart, commission: :ring, score, coast: 200, lagoons: 1 })
      if rng.below(3) == 0 {
        (sound, damaged) = damages[rng.below(damages.size)]
        texts.push(text.replace(sound, damaged))
      } else {
        texts.push(text)
        if not model_by_chart.has(chart) { model_by_chart[chart] = "{model_area}" }
      }
    }

    tab.store(:local, "logbook", `{"entries":[` + texts.join(",") + "]}")
    expect tab.texts(css("tbody td:nth-child(3)")) == model_by_chart.values().reversed()
    expect tab.is_visible(css(".damaged")) == (model_by_chart.size < texts.size)
  }
}

test "a logbook that can't be read at all is called damaged" {
  tab = open_game()
  tab.click("Logbook")
  tab.store(:local, "logbook", "waterlogged")
  expect tab.is_visible(css(".damaged"))
}

test "a damaged voyage is left out with the usual notice, and costs no entry or other voyage" {
  book = logbook_of([(1, lands[..2]), (2, lands[..1])])
  tab = open_game(book: book)
  tab.click("Logbook")
  expect voyage_rows(tab).size == 2 and tab.count(css(".damaged")) == 0
  tab.store(:local, "logbook", json.encode(book).replace(`"number":2`, `"number":"two"`))
  expect voyage_rows(tab) == ["Voyage 1 2 of 6 196 Open"] and tab.count(css("tbody .shape")) == 3
  expect tab.is_visible("Your saved logbook is damaged. What can't be read has been left out.")
}

test "the spare copy brings back a logbook that's cut short, or a damaged voyage" {
  set_time_limit(180s)
  tab = open_game("/?voyage=1")
  play(tab, 1)
  tab.click("Next leg")
  play(tab, 2)
  wait(2s)
  sound = tab.stored(:local, "logbook") else panic("nothing was saved")
  damaged = each(sound.first_bytes(sound.size - 2), sound.replace(`"number":1`, `"number":"one"`))
  tab.store(:local, "logbook", damaged)
  tab.visit("/?voyage=1")
  wait(1s)
  expect bearing(tab) == "Voyage 1 Leg 3 of 6, 196 points"
  tab.click("Logbook")
  expect voyage_rows(tab) == ["Voyage 1 2 of 6 196 Open"]
  expect tab.texts(css("tbody .shape")) == ["Ring", "Crescent"] and tab.is_visible(css(".damaged"))

  tab.click("Harbor")
  play(tab, 3)
  expect tab.is_visible("2,391 cells") and tab.is_visible("This leg earns 93 points.")
  tab.reload()
  expect bearing(tab) == "Voyage 1 Leg 4 of 6, 289 points"
  tab.click("Logbook")
  expect tab.texts(css("tbody .shape")) == ["Three islets", "Ring", "Crescent"]
  expect tab.count(css(".damaged")) == 0 and tab.stored(:local, "logbook.replaced") == damaged
}
