import test_tabs { css }
import ../bookkeeping { misses, strike_out_entry, voyage_rows }
import ../playing { open_game, play_ring }
import ../sailing { lands, logbook_of }

with test_tabs

test "a first try is logged and outlasts a reload, and a second is only practice" {
  set_time_limit(120s)
  tab = open_game("/?chart=3&shape=ring")
  play_ring(tab, 45.0)
  expect tab.count(css(".practice")) == 0
  tab.reload()
  play_ring(tab, 30.0)
  expect tab.texts(css(".practice"))
    == ["This was practice. Only your first try at a chart is logged."]
  expect tab.attribute("Ring", "data-tip") == "Ring: Silver seal"

  tab.click("Logbook")
  expect tab.texts(css("tbody tr")) == ["Ring 1 2,318 2,228 3.3× 1 −3.9% Silver seal"]
  sketch = tab.attribute(css(".shape path"), "d") else panic("there's no sketch")
  expect sketch.bytes.count(letter => letter == 'M') == 2
}

test "entries that are sorted by their misses stay so when one is struck out, and are renumbered" {
  set_time_limit(120s)
  tab = open_game(book: logbook_of([(1, lands)]))
  tab.click("Logbook")
  tab.click("Miss")
  expect misses(tab) == ["−20.0%", "−12.6%", "0.0%", "+1.8%", "+3.2%", "+51.3%"]
  expect tab.texts(css("tbody .shape")).first() == "Spectacles"

  strike_out_entry(tab, 5)
  expect tab.texts(css("tbody .shape")) == ["Serpent", "Crescent", "Ring", "Three islets", "Twins"]
  expect tab.texts(css("tbody tr")).last() == "Twins 5 1,851 2,800 2.5× 0 +51.3% No seal"
  expect voyage_rows(tab) == ["Voyage 1 6 of 6 423 Deckhand Open"]
}
