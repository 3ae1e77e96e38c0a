// The record of the player's finished commissions.
import json { Json }
import ./commission { Commission }
import ./order { ChartNumber }
import ./score { Score, Seal }

// `sketch` is the coast as an SVG path.
pub data Entry {
  key chart: ChartNumber,
  commission: Commission,
  score: Score,
  coast: Size,
  lagoons: Size,
  sketch: Text = "",
}

pub Entry is Json

// `struck_out` has the charts that were logged and whose entries have gone.
pub type Logbook { pub readonly entries: List<Entry>, struck_out: List<ChartNumber> = [] }
  // Once a model's area has been shown, a second try at it is no longer an estimate.
  // allow(slow-guard): a logbook grows by one entry for each game that its owner plays.
  claim every later in 0..@entries.size {
    every earlier in 0..later { @entries[earlier].chart != @entries[later].chart }
  }

pub Logbook is Json

pub fn Logbook.new() -> Logbook { Logbook { entries: [] } }

data Unread is Json { entries: List<json.RawJson>, struck_out: json.RawJson? = none }
data DamagedEntry is Json { chart: ChartNumber }

// Reads a saved logbook an entry at a time, so that a damaged one doesn't cost the rest.
pub fn salvage(text: Str) -> Logbook? {
  saved = try json.try_decode<Unread>(text)
  var book = Logbook()
  for unread in saved.entries {
    _ = book.add(json.try_decode<Entry>(unread.text()) else continue)
  }

  // A chart has still had its first try if its number is all that can be read.
  for unread in saved.entries {
    damaged = json.try_decode<DamagedEntry>(unread.text()) else continue
    if not book.has(damaged.chart) { book.struck_out.push(damaged.chart) }
  }

  struck_out = json.try_decode<List<json.RawJson>>(saved.struck_out?.text() else "[]") else []
  book.struck_out += struck_out.filter_map(unread => json.try_decode<ChartNumber>(unread.text()))
  book
}

pub fn Logbook.has(self, chart: ChartNumber) -> Bool { @entries.any(entry => entry.chart == chart) }

fn Logbook.has_logged(self, chart: ChartNumber) -> Bool { @has(chart) or @struck_out.has(chart) }

// Returns false if the chart has been logged before.
pub fn Logbook.add(edit self, take entry: Entry) -> Bool {
  claim result
    == (not old @struck_out.has(entry.chart)
      and every other in old @entries { other.chart != entry.chart })
  claim result == not old @has_logged(entry.chart)

  claim every chart: ChartNumber {
    @has_logged(chart) == (old @has_logged(chart) or chart == entry.chart)
  }

  claim if result { @entries == old @entries + [entry] } else { identical(self, old self) }

  if @has_logged(entry.chart) { return false }
  @entries.push(entry)
  true
}

pub fn Logbook.strike_out(edit self, chart: ChartNumber) {
  claim not @has(chart)
  claim every entry in old @entries { entry.chart == chart or @entries.has(entry) }

  // No chart gets a second first try, and none loses its first.
  claim every other: ChartNumber { @has_logged(other) == old @has_logged(other) }

  // The others stay as they were and in their order, and nothing is added.
  claim @entries == (old @entries).filter(entry => entry.chart != chart)

  _ = @entries.remove(@entries.find_where(entry => entry.chart == chart) else return)
  @struck_out.push(chart)
}

pub fn Logbook.best_seal(self, commission: Commission) -> Seal? {
  // The seal was earned on this commission, and no better one was.
  claim if result is not none {
    any entry in @entries {
      entry.commission == commission and entry.score.seal() == result
    }
  }

  claim every entry in @entries {
    if entry.commission == commission and entry.score.seal() is some(earned) {
      result is some(best) and best.within <= earned.within
    }
  }

  tries = @entries.filter(entry => entry.commission == commission)
  closest = try tries.min_by(entry => entry.score.per_mille().abs())
  closest.score.seal()
}
