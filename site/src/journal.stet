// The player's logbook, as it's kept in this browser.
import storage
import ./rules/logbook { Entry, Logbook }
import ./rules/order { ChartNumber }

live saved = storage.slot("logbook", Logbook())
pub live book = @saved.value

// Returns false if the chart had been logged before.
pub fn record(entry: Entry) -> Bool { @saved.change(it => it.add(entry)) }

pub fn strike_out(chart: ChartNumber) { @saved.change(it => it.strike_out(chart)) }
