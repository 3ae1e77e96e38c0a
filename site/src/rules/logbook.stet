// The record of the player's finished commissions, and of their voyages.
import json { Json }
import ./commission { Commission }
import ./order { ChartNumber }
import ./score { Score, Seal }
import ./voyage { Leg, LegIndex, Voyage, VoyageNumber, chart_of, voyage_count }

// `sketch` is the coast as an SVG path.
pub data Entry {
  key chart: ChartNumber,
  commission: Commission,
  score: Score,
  coast: Size,
  lagoons: Size,
  sketch: Text = "",
}

pub Entry is Json

// `struck_out` has the charts that were logged and whose entries have gone. The voyages are in the
// order that they were begun.
pub type Logbook {
  pub readonly entries: List<Entry>,
  struck_out: List<ChartNumber> = [],
  pub readonly voyages: List<Voyage> = [],
}
  // Once a model's area has been shown, a second try at it is no longer an estimate.
  // allow(slow-guard): a logbook grows by one entry for each game that its owner plays.
  claim every later in 0..@entries.size {
    every earlier in 0..later { @entries[earlier].chart != @entries[later].chart }
  }
  // allow(slow-guard): it grows by one voyage for every six games or so.
  claim every later in 0..@voyages.size {
    every earlier in 0..later { @voyages[earlier].number != @voyages[later].number }
  }
  // Once a leg is scored, nothing changes it.
  claim every method { keeps_legs(old self, self) }

spec fn keeps_legs(was: Logbook, now: Logbook) -> Bool {
  every number: VoyageNumber {
    every leg, scored in was.legs_of(number) { now.legs_of(number).get(leg) == scored }
  }
}

pub Logbook is Json

pub fn Logbook.new() -> Logbook { Logbook { entries: [] } }

data Unread is Json {
  entries: List<json.RawJson>,
  struck_out: json.RawJson? = none,
  voyages: json.RawJson? = none,
}

data DamagedEntry is Json { chart: ChartNumber }

// Reads a saved logbook an entry or a voyage at a time, so that a damaged one doesn't cost the
// rest.
pub fn salvage(text: Str) -> Logbook? {
  saved = try json.try_decode<Unread>(text)
  var book = Logbook()
  for unread in saved.entries {
    _ = book.add(json.try_decode<Entry>(unread.text()) else continue)
  }

  // A chart has still had its first try if its number is all that can be read.
  for unread in saved.entries {
    damaged = json.try_decode<DamagedEntry>(unread.text()) else continue
    if not book.has(damaged.chart) { book.struck_out.push(damaged.chart) }
  }

  struck_out = items_of(saved.struck_out)
  book.struck_out += struck_out.filter_map(unread => json.try_decode<ChartNumber>(unread.text()))
  for unread in items_of(saved.voyages) {
    book.restore(json.try_decode<Voyage>(unread.text()) else continue)
  }

  book
}

fn items_of(list: json.RawJson?) -> List<json.RawJson> {
  json.try_decode<List<json.RawJson>>(list?.text() else "[]") else []
}

fn Logbook.restore(edit self, take saved: Voyage) {
  if @voyage(saved.number) is not none { return }

  // A scored leg's chart has had its first try, even if nothing is left of its entry.
  for leg in 0..saved.legs.size {
    chart = chart_of(saved.number, leg)
    if not @has_logged(chart) { @struck_out.push(chart) }
  }

  @voyages.push(saved)
}

pub fn Logbook.has(self, chart: ChartNumber) -> Bool { @entries.any(entry => entry.chart == chart) }

fn Logbook.has_logged(self, chart: ChartNumber) -> Bool { @has(chart) or @struck_out.has(chart) }

// Returns false if the chart has been logged before.
pub fn Logbook.add(edit self, take entry: Entry) -> Bool {
  claim result
    == (not old @struck_out.has(entry.chart)
      and every other in old @entries { other.chart != entry.chart })
  claim result == not old @has_logged(entry.chart)

  claim every chart: ChartNumber {
    @has_logged(chart) == (old @has_logged(chart) or chart == entry.chart)
  }

  claim if result { @entries == old @entries + [entry] } else { identical(self, old self) }
  claim @voyages == old @voyages

  if @has_logged(entry.chart) { return false }
  @entries.push(entry)
  true
}

pub fn Logbook.strike_out(edit self, chart: ChartNumber) {
  claim not @has(chart)
  claim every entry in old @entries { entry.chart == chart or @entries.has(entry) }

  // No chart gets a second first try, and none loses its first.
  claim every other: ChartNumber { @has_logged(other) == old @has_logged(other) }

  // The others stay as they were and in their order, and nothing is added.
  claim @entries == (old @entries).filter(entry => entry.chart != chart)
  claim @voyages == old @voyages

  _ = @entries.remove(@entries.find_where(entry => entry.chart == chart) else return)
  @struck_out.push(chart)
}

// Takes in whatever has been done in another copy of this logbook, and undoes nothing.
pub fn Logbook.catch_up(edit self, other: Logbook) {
  // No chart gets a second first try, and none loses its first.
  claim every chart: ChartNumber {
    @has_logged(chart) == (old @has_logged(chart) or other.has_logged(chart))
  }

  // No voyage is left behind where it had got to in the other.
  claim every begun in other.voyages { @legs_of(begun.number).size >= begun.legs.size }

  for entry in other.entries { _ = @add(entry) }
  for chart in other.struck_out {
    @strike_out(chart)
    if not @has_logged(chart) { @struck_out.push(chart) }
  }

  for begun in other.voyages { @extend_voyage(begun) }
}

fn Logbook.extend_voyage(edit self, other: Voyage) {
  at = @voyages.find_where(begun => begun.number == other.number) else return @voyages.push(other)
  scored = @voyages[at].legs.size
  if scored < other.legs.size { @voyages[at].legs += other.legs[scored..] }
}

pub fn Logbook.best_seal(self, commission: Commission) -> Seal? {
  // The seal was earned on this commission, and no better one was.
  claim if result is not none {
    any entry in @entries {
      entry.commission == commission and entry.score.seal() == result
    }
  }

  claim every entry in @entries {
    if entry.commission == commission and entry.score.seal() is some(earned) {
      result is some(best) and best.within <= earned.within
    }
  }

  tries = @entries.filter(entry => entry.commission == commission)
  closest = try tries.min_by(entry => entry.score.per_mille().abs())
  closest.score.seal()
}

// This is none until the voyage has been begun.
pub fn Logbook.voyage(self, number: VoyageNumber) -> read Voyage? {
  claim (result is none) == every begun in @voyages { begun.number != number }
  claim every begun in @voyages { begun.number != number or result == begun }

  @voyages.first_where(begun => begun.number == number)
}

// Those that have been scored.
pub fn Logbook.legs_of(self, number: VoyageNumber) -> [Leg] {
  claim if @voyage(number) is some(begun) { result == begun.legs } else { result.is_empty() }

  begun = @voyage(number) else return []
  begun.legs
}

pub fn Logbook.unbegun(self) -> List<VoyageNumber> {
  claim every number: VoyageNumber { result.has(number) == (@voyage(number) is none) }

  begun = Set.of(@voyages.map(other => other.number))
  var numbers = List<VoyageNumber>()
  for number in 1..=voyage_count {
    if not begun.has(number) { numbers.push(number) }
  }

  numbers
}

pub type Stage = leg(LegIndex) | summary(Voyage)

// Where a voyage goes on from.
pub fn Logbook.stage(self, number: VoyageNumber) -> Stage {
  claim match result {
    :leg(leg) => leg == @legs_of(number).size
    :summary(done) =>
      done.number == number and done.legs == @legs_of(number) and done.legs.size == 6
  }

  begun = @voyage(number) else return :leg(0)
  :leg(LegIndex.of(begun.legs.size) else return :summary(begun))
}

// What a try counts as. The last two are only for legs, and a leg is out of turn only if an earlier
// one has gone from the logbook.
pub type Standing = first_try | chart_was_tried | leg_was_scored | out_of_turn

pub fn Logbook.standing(self, number: VoyageNumber, leg: LegIndex) -> Standing {
  scored = @legs_of(number).size
  if leg < scored { return :leg_was_scored }
  if leg > scored { return :out_of_turn }
  if @has_logged(chart_of(number, leg)) { :chart_was_tried } else { :first_try }
}

// Logs the entry as any other, and scores the leg with it if that's the voyage's next.
pub fn Logbook.add_leg(edit self, number: VoyageNumber, leg: LegIndex, entry: Entry) -> Standing {
  require entry.chart == chart_of(number, leg)

  spec was = old self
  spec is_next = leg == was.legs_of(number).size
  spec is_practice = was.has_logged(entry.chart)
  claim (result == :first_try) == (is_next and not is_practice)
  claim (result == :chart_was_tried) == (is_next and is_practice)
  claim if is_next {
    @legs_of(number)
      == was.legs_of(number) + [Leg { score: entry.score, is_practice, sketch: entry.sketch }]
  } else {
    @voyages == was.voyages
  }

  claim every other: VoyageNumber { other == number or @legs_of(other) == was.legs_of(other) }

  // Nobody who has had a score on the chart can gain a point by it.
  claim if is_practice {
    @legs_of(number).sum(scored => Int(scored.points()))
      == was.legs_of(number).sum(scored => Int(scored.points()))
  }

  // It's logged like any game.
  claim @entries == if is_practice { was.entries } else { was.entries + [entry] }
  claim every chart: ChartNumber {
    @has_logged(chart) == (was.has_logged(chart) or chart == entry.chart)
  }

  standing = @standing(number, leg)
  is_first = @add(entry)
  if standing is :leg_was_scored | :out_of_turn { return standing }

  scored = Leg { score: entry.score, is_practice: not is_first, sketch: entry.sketch }
  if @voyages.find_where(begun => begun.number == number) is some(at) {
    @voyages[at].legs.push(scored)
  } else {
    @voyages.push(Voyage { number, legs: [scored] })
  }

  standing
}
