import json
import ./score { Area }

fn entry(chart: ChartNumber, commission: Commission, built_area: Area) -> Entry {
  Entry { chart, commission, score: Score { model_area: 1000, built_area }, coast: 300, lagoons: 0 }
}

test "a commission's best seal comes from its closest first try" {
  var book = Logbook()
  expect book.add(entry(1, :ring, 700)) and book.add(entry(2, :ring, 1050))
  expect book.add(entry(3, :twins, 1000)) and not book.add(entry(2, :ring, 1000))
  expect book.best_seal(:ring) == Seal.silver and book.best_seal(:serpent) is none
  book.strike_out(2)
  expect book.best_seal(:ring) is none and book.best_seal(:twins) == Seal.gold
  expect json.try_decode<Logbook>(json.encode(book)) == book
}

test "striking out leaves the rest in order, and that chart isn't logged again" {
  var book = Logbook()
  for chart in [40, 10, 30, 20] { expect book.add(entry(chart, :ring, 900)) }
  book.strike_out(10)
  book.strike_out(99)
  expect book.entries.map(kept => kept.chart) == [40, 30, 20]
  expect not book.add(entry(10, :twins, 1000)) and book.add(entry(99, :twins, 1000))
  expect book.entries.map(kept => kept.chart) == [40, 30, 20, 99]
}

test "a saved logbook that has a chart twice isn't read" {
  (first, second) = (json.encode(entry(1, :ring, 900)), json.encode(entry(2, :ring, 900)))
  expect json.try_decode<Logbook>(`{"entries":[` + "{first},{second}]}") is not none
  expect json.try_decode<Logbook>(`{"entries":[` + "{first},{first}]}") is none
}

type FewCharts = Int where 1 <= it <= 4
type Step = play(FewCharts) | strike_out(FewCharts) | reopen

test "only the first try at a chart is ever logged, whatever is struck out or reopened" (
  steps: List<Step>,
) {
  var book = Logbook(), tried = Set<Int>(), listed = List<Int>()
  for step in steps {
    match step {
      :play(chart) => {
        is_first = tried.add(chart)
        expect book.add(entry(chart, :ring, 900)) == is_first
        if is_first { listed.push(chart) }
      }
      :strike_out(chart) => {
        book.strike_out(chart)
        listed.retain(other => other != chart)
      }
      :reopen => book = salvage(json.encode(book)) else panic("the logbook can't be read")
    }

    expect book.entries.map(kept => Int(kept.chart)) == listed
  }
}

test "a chart whose entry was damaged has still had its first try" {
  damaged = json.encode(entry(2, :ring, 900)).replace("ring", "trident")
  var book = salvage(`{"entries":[` + "{damaged}]}") else panic("the logbook can't be read")
  expect book.entries == [] and not book.add(entry(2, :ring, 1000))
}

test "damage among the struck-out charts costs neither the others nor an entry" {
  (struck_out, is_remembered) = each((`[0,"x",5,null]`, true), (`"waterlogged"`, false))
  sound = json.encode(entry(1, :ring, 900))
  text = `{"entries":[` + sound + `],"struck_out":` + struck_out + "}"
  expect json.try_decode<Logbook>(text) is none
  var book = salvage(text) else panic("the logbook can't be read")
  expect book.entries == [entry(1, :ring, 900)] and book.add(entry(5, :ring, 900)) != is_remembered
}
