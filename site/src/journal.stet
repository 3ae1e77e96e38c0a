// The player's logbook, as it's kept in this browser.
import storage
import ./rules/logbook { Entry, Logbook, Standing, salvage }
import ./rules/order { ChartNumber }
import ./rules/voyage { LegIndex, VoyageNumber }

live saved = storage.slot("logbook", Logbook(), from_text: salvage)
pub live book = @saved.value

// This reads the same text as a whole, to tell whether `book` had to leave any of it out.
live whole = storage.slot("logbook", Logbook())
pub live is_damaged = @whole.is_unreadable

// Returns false if the chart had been logged before.
pub fn record(entry: Entry) -> Bool { @saved.change(it => it.add(entry)) }

// The entry and the leg go in one save, so neither can be kept without the other.
pub fn record_leg(number: VoyageNumber, leg: LegIndex, entry: Entry) -> Standing {
  @saved.change(it => it.add_leg(number, leg, entry))
}

pub fn strike_out(chart: ChartNumber) { @saved.change(it => it.strike_out(chart)) }
