import json
import ./score { Area }

fn entry(chart: ChartNumber, commission: Commission, built_area: Area) -> Entry {
  Entry { chart, commission, score: Score { model_area: 1000, built_area }, coast: 300, lagoons: 0 }
}

test "a commission's best seal comes from its closest first try" {
  var book = Logbook()
  expect book.add(entry(1, :ring, 700)) and book.add(entry(2, :ring, 1050))
  expect book.add(entry(3, :twins, 1000)) and not book.add(entry(2, :ring, 1000))
  expect book.best_seal(:ring) == Seal.silver and book.best_seal(:serpent) is none
  book.strike_out(2)
  expect book.best_seal(:ring) is none and book.best_seal(:twins) == Seal.gold
  expect json.try_decode<Logbook>(json.encode(book)) == book
}
