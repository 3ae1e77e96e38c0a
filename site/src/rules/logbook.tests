import json
import ./score { Area }
import ./voyage { commission_of }

fn entry(chart: ChartNumber, commission: Commission, built_area: Area) -> Entry {
  Entry { chart, commission, score: Score { model_area: 1000, built_area }, coast: 300, lagoons: 0 }
}

test "a commission's best seal comes from its closest first try" {
  var book = Logbook()
  expect book.add(entry(1, :ring, 700)) and book.add(entry(2, :ring, 1050))
  expect book.add(entry(3, :twins, 1000)) and not book.add(entry(2, :ring, 1000))
  expect book.best_seal(:ring) == Seal.silver and book.best_seal(:serpent) is none
  book.strike_out(2)
  expect book.best_seal(:ring) is none and book.best_seal(:twins) == Seal.gold
  expect json.try_decode<Logbook>(json.encode(book)) == book
}

test "striking out leaves the rest in order, and that chart isn't logged again" {
  var book = Logbook()
  for chart in [40, 10, 30, 20] { expect book.add(entry(chart, :ring, 900)) }
  book.strike_out(10)
  book.strike_out(99)
  expect book.entries.map(kept => kept.chart) == [40, 30, 20]
  expect not book.add(entry(10, :twins, 1000)) and book.add(entry(99, :twins, 1000))
  expect book.entries.map(kept => kept.chart) == [40, 30, 20, 99]
}

test "a saved logbook that has a chart twice isn't read" {
  (first, second) = (json.encode(entry(1, :ring, 900)), json.encode(entry(2, :ring, 900)))
  expect json.try_decode<Logbook>(`{"entries":[` + "{first},{second}]}") is not none
  expect json.try_decode<Logbook>(`{"entries":[` + "{first},{first}]}") is none
}

type FewCharts = Int where 1 <= it <= 4
type Step = play(FewCharts) | strike_out(FewCharts) | reopen

test "only the first try at a chart is ever logged, whatever is struck out or reopened" (
  steps: List<Step>,
) {
  var book = Logbook(), tried = Set<Int>(), listed = List<Int>()
  for step in steps {
    match step {
      :play(chart) => {
        is_first = tried.add(chart)
        expect book.add(entry(chart, :ring, 900)) == is_first
        if is_first { listed.push(chart) }
      }
      :strike_out(chart) => {
        book.strike_out(chart)
        listed.retain(other => other != chart)
      }
      :reopen => book = salvage(json.encode(book)) else panic("the logbook can't be read")
    }

    expect book.entries.map(kept => Int(kept.chart)) == listed
  }
}

test "a chart whose entry was damaged has still had its first try" {
  damaged = json.encode(entry(2, :ring, 900)).replace("ring", "trident")
  var book = salvage(`{"entries":[` + "{damaged}]}") else panic("the logbook can't be read")
  expect book.entries == [] and not book.add(entry(2, :ring, 1000))
}

test "damage among the struck-out charts costs neither the others nor an entry" {
  (struck_out, is_remembered) = each((`[0,"x",5,null]`, true), (`"waterlogged"`, false))
  sound = json.encode(entry(1, :ring, 900))
  text = `{"entries":[` + sound + `],"struck_out":` + struck_out + "}"
  expect json.try_decode<Logbook>(text) is none
  var book = salvage(text) else panic("the logbook can't be read")
  expect book.entries == [entry(1, :ring, 900)] and book.add(entry(5, :ring, 900)) != is_remembered
}

fn Logbook.sail(edit self, number: VoyageNumber, leg: LegIndex, built_area: Area) -> Standing {
  @add_leg(number, leg, entry(chart_of(number, leg), commission_of(number, leg), built_area))
}

fn Logbook.points(self, number: VoyageNumber) -> List<Int> {
  @legs_of(number).map(leg => Int(leg.points()))
}

test "a leg is scored once, in its turn, and earns points only if its chart is new" {
  var book = Logbook()
  expect book.add(entry(8, :twins, 900))
  book.strike_out(8)
  expect book.sail(2, 0, 1010) == :first_try and book.sail(2, 0, 1000) == :leg_was_scored
  expect book.sail(2, 1, 1000) == :chart_was_tried and book.sail(2, 3, 1000) == :out_of_turn
  expect book.points(2) == [98, 0] and book.entries.map(kept => kept.chart) == [7, 10]
}

type FewVoyages = Int where 1 <= it <= 3
type Land = Int where 900 <= it <= 1100

// A tab that's `behind` is on a leg that another has scored.
type Move =
  | sail_on(FewVoyages, Land)
  | behind(FewVoyages, LegIndex, Land)
  | play_freely(FewVoyages, LegIndex)
  | strike_out(FewVoyages, LegIndex)
  | reopen

test "a leg keeps the points of the first try at its chart, whatever is done after" (
  moves: List<Move>,
) {
  var book = Logbook(), tried = Set<Int>(), points = Map<Int, List<Int>>()
  for move in moves {
    match move {
      :sail_on(number, land) => {
        leg = LegIndex.of(points.get(number)?.size else 0) else continue
        _ = book.sail(number, leg, land)
        earned = (1000 - 2 * (land - 1000).abs()) / 10
        points.get_or_insert(number, [])
          .push(if tried.add(6 * number - 5 + leg) { earned } else { 0 })
      }
      :behind(number, leg, land) => if leg < (points.get(number)?.size else 0) {
        expect book.sail(number, leg, land) == :leg_was_scored
      }
      :play_freely(number, leg) => {
        chart = 6 * number - 5 + leg
        expect book.add(entry(chart, :ring, 1000)) == tried.add(chart)
      }
      :strike_out(number, leg) => book.strike_out(6 * number - 5 + leg)
      :reopen => book = salvage(json.encode(book)) else panic("the logbook can't be read")
    }

    expect book.voyages.map(begun => (Int(begun.number), book.points(begun.number)))
      == points.map((number, earned) => (number, earned))
  }
}

fn Logbook.make(edit self, move: Move) {
  match move {
    :sail_on(number, land) => _ = @sail(number, LegIndex.of(@legs_of(number).size) else 0, land)
    :behind(number, leg, land) => _ = @sail(number, leg, land)
    :play_freely(number, leg) => _ = @add(entry(chart_of(number, leg), :ring, 1000))
    :strike_out(number, leg) => @strike_out(chart_of(number, leg))
    :reopen => {}
  }
}

test "whichever of two copies is behind, catching up gives the later one" (
  before: List<Move>,
  since: List<Move>,
) {
  var earlier = Logbook()
  for move in before { earlier.make(move) }
  var later = copy earlier
  for move in since { later.make(move) }
  var behind = copy earlier, ahead = copy later
  behind.catch_up(later)
  ahead.catch_up(earlier)
  expect behind == later and ahead == later
}

// Voyages 3, 1 and 2, each with its first leg scored.
fn three_begun() -> Logbook {
  var book = Logbook()
  for number in [3, 1, 2] { _ = book.sail(number, 0, 1000 + 10 * number) }
  book
}

test "a damaged voyage costs no entry and no other voyage, and can't be sailed again for points" {
  whole = three_begun()
  (sound, leg) = (json.encode(whole.voyages[1]), json.encode(whole.voyages[1].legs[0]))
  damaged = each(
    "null",
    sound.replace(`"number":1`, `"number":166667`),
    sound.replace(`"number":1`, `"number":3`),
    sound.replace(`"built_area":1010`, `"built_area":0`),
    sound.replace(`"is_practice":false,`, ""),
    sound.replace(leg, ""),
    sound.replace(leg, List.filled(7, leg).join(",")),
  )

  text = json.encode(whole).replace(sound, damaged)
  expect json.try_decode<Logbook>(text) is none
  var book = salvage(text) else panic("the logbook can't be read")
  expect book.entries == whole.entries and book.voyages == [whole.voyages[0], whole.voyages[2]]
  expect book.sail(1, 0, 1000) == :chart_was_tried
}

test "voyages that aren't a list cost no entry" {
  whole = three_begun()
  text = json.encode(whole).replace(json.encode(whole.voyages), `"waterlogged"`)
  expect json.try_decode<Logbook>(text) is none
  expect salvage(text) is some(book) and book.entries == whole.entries and book.voyages == []
}

test "a leg whose entry is lost keeps its points, and its chart has still had its first try" {
  whole = three_begun()
  text = json.encode(whole).replace(json.encode(whole.entries[1]), "null")
  var book = salvage(text) else panic("the logbook can't be read")
  expect book.entries.size == 2 and book.voyages == whole.voyages
  expect not book.add(entry(1, :ring, 1000))
}

test "the voyages that haven't been begun are all the rest" {
  rest = three_begun().unbegun()
  expect rest.size == 166_663 and rest.first() == 4 and rest.last() == 166_666
}
