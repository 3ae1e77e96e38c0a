// The player's logbook, as it's kept in this browser.
import browser
import json
import page
import storage
import widgets/toasts
import ./rules/logbook { Entry, Logbook, Standing, salvage }
import ./rules/order { ChartNumber }
import ./rules/voyage { LegIndex, VoyageNumber }

const key = "logbook"

// A slot copies a text that it couldn't read in full to one of these, if there's room.
const aside_keys = ["logbook.unread", "logbook.replaced"]

// A browser can take minutes to put a slot on disk, so each save is also copied to this file.
const spare_key = "logbook.spare"

live saved = storage.slot(key, Logbook(), from_text: read_any)

// A slot won't save over a text that it can't read at all, unless it has room for a copy.
fn read_any(text: Str) -> Logbook? { salvage(text) else Logbook() }

// The spare copy, while it has something that a crash took from the slot.
var recovered: Logbook? = none
var has_read_spare = false

// Until this is true, `book` may lack the last games before a crash.
pub var has_opened = false

pub live book = caught_up(@saved.value, @recovered)

// This reads the same text as a whole, to tell whether `book` had to leave any of it out.
live whole = storage.slot(key, Logbook())
pub live is_damaged = @whole.is_unreadable

// Returns false if the chart had been logged before.
pub fn record(entry: Entry) -> Bool { save(it => it.add(entry)) }

// The entry and the leg go in one save, so neither can be kept without the other.
pub fn record_leg(number: VoyageNumber, leg: LegIndex, entry: Entry) -> Standing {
  save(it => it.add_leg(number, leg, entry))
}

pub fn strike_out(chart: ChartNumber) { save(it => it.strike_out(chart)) }

// A damaged text that a save displaces is kept, or the player is told that it wasn't.
fn save<R: Owned>(make_change: pure fn(edit Logbook) -> R) -> R {
  @whole.read_again()
  old_texts = texts_under(if @is_damaged { [key] + aside_keys } else { aside_keys })
  spare = @recovered
  outcome = @saved.change(it => {
    if spare is some(other) { it.catch_up(other) }
    make_change(edit it)
  })

  // What's been set aside gives up its room to the logbook.
  if @saved.has_failed and not texts_under(aside_keys).is_empty() {
    for aside in aside_keys { _ = Storage.set(:local, aside, none) }
    @saved.change(_ => {})
  }

  if not @saved.has_failed {
    @recovered = none
    write_spare()
  }

  for text in old_texts {
    if not texts_under([key] + aside_keys).has(text) { file_away(text) }
  }

  outcome
}

fn texts_under(keys: [Str]) -> List<Text> { keys.filter_map(name => Storage.get(:local, name)) }

// Files have far more room than texts do.
action file_away(damaged: Text) {
  overlap if running

  name = "logbook.damaged/{page.uuid()}"
  if not await Storage.set_file(name, File([damaged], name)) {
    toasts.show(
      "There was no room, so no copy of the damaged logbook was kept.",
      kind: :warning,
      duration: 0s,
    )
  }
}

fn caught_up(take logbook: Logbook, spare: Logbook?) -> Logbook {
  if spare is some(other) { logbook.catch_up(other) }
  logbook
}

task open {
  await read_spare()
  @has_opened = true
}

// Files that never answer mustn't stop the game.
task stop_waiting {
  await sleep(10s)
  @has_opened = true
}

fn read_spare() {
  if @has_read_spare { return }
  match await Storage.get_file(spare_key) {
    :found(file) => {
      text = await Files.read_text(file)
      spare = if text is some(read_back) { json.try_decode<Logbook>(read_back) } else { none }
      if caught_up(@saved.value, spare) != @saved.value { @recovered = spare }
    }
    :missing => {}
    :failed(_) => return
  }

  @has_read_spare = true
}

// A spare that hasn't been read may hold the only copy of a game, so it isn't replaced.
action write_spare() {
  queue if running

  await read_spare()
  if not @has_read_spare
      or not await Storage.set_file(spare_key, File([json.encode(@book)], spare_key)) {
    toasts.show(
      "Your logbook is saved, but a crash could still undo that.",
      kind: :warning,
      duration: 15s,
    )
  }
}
