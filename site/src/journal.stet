// The player's logbook, as it's kept in this browser.
import browser
import json
import storage
import widgets/toasts
import ./rules/logbook { Entry, Logbook, Standing, salvage }
import ./rules/order { ChartNumber }
import ./rules/voyage { LegIndex, VoyageNumber }

// A browser can take minutes to put a slot on disk, so each save is also copied to this file.
const spare_key = "logbook.spare"

live saved = storage.slot("logbook", Logbook(), from_text: salvage)

// The spare copy, while it has something that a crash took from the slot.
var recovered: Logbook? = none
var has_read_spare = false

// Until this is true, `book` may lack the last games before a crash.
pub var has_opened = false

pub live book = caught_up(@saved.value, @recovered)

// This reads the same text as a whole, to tell whether `book` had to leave any of it out.
live whole = storage.slot("logbook", Logbook())
pub live is_damaged = @whole.is_unreadable

// Returns false if the chart had been logged before.
pub fn record(entry: Entry) -> Bool { save(it => it.add(entry)) }

// The entry and the leg go in one save, so neither can be kept without the other.
pub fn record_leg(number: VoyageNumber, leg: LegIndex, entry: Entry) -> Standing {
  save(it => it.add_leg(number, leg, entry))
}

pub fn strike_out(chart: ChartNumber) { save(it => it.strike_out(chart)) }

fn save<R: Owned>(make_change: pure fn(edit Logbook) -> R) -> R {
  spare = @recovered
  outcome = @saved.change(it => {
    if spare is some(other) { it.catch_up(other) }
    make_change(edit it)
  })

  if not @saved.has_failed {
    @recovered = none
    write_spare()
  }

  outcome
}

fn caught_up(take logbook: Logbook, spare: Logbook?) -> Logbook {
  if spare is some(other) { logbook.catch_up(other) }
  logbook
}

task open {
  await read_spare()
  @has_opened = true
}

fn read_spare() {
  if @has_read_spare { return }
  match await Storage.get_file(spare_key) {
    :found(file) => {
      text = await Files.read_text(file)
      spare = if text is some(read_back) { json.try_decode<Logbook>(read_back) } else { none }
      if caught_up(@saved.value, spare) != @saved.value { @recovered = spare }
    }
    :missing => {}
    :failed(_) => return
  }

  @has_read_spare = true
}

// A spare that hasn't been read may hold the only copy of a game, so it isn't replaced.
action write_spare() {
  queue if running

  await read_spare()
  if not @has_read_spare
      or not await Storage.set_file(spare_key, File([json.encode(@book)], spare_key)) {
    toasts.show(
      "Your logbook is saved, but a crash could still undo that.",
      kind: :warning,
      duration: 0s,
    )
  }
}
