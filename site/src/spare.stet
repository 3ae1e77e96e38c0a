// The logbook's spare copy. A browser can take minutes to put its texts on disk, so each save is
// also copied to a file, and what a crash took from the slot is recovered from there.
import browser
import json
import widgets/toasts
import ./journal
import ./rules/logbook { Logbook }
import ./slot

const key = "logbook.spare"

// Files that never answer mustn't stop the game.
const longest_wait = 10s

// It's `overdue` if the first try to read it has failed or is taking too long.
type Reading = awaited | overdue | done

var reading = Reading.awaited

// While this is true, the logbook may lack the last games before a crash.
pub live is_awaited = @reading == :awaited

// The spare copy, for as long as it has something that the slot lacks.
pub var recovered: Logbook? = none

pub fn caught_up(take logbook: Logbook, spare: Logbook?) -> Logbook {
  if spare is some(other) { logbook.catch_up(other) }
  logbook
}

task read_on_opening {
  await read()
  if @is_awaited { @reading = :overdue }
}

task limit_the_wait {
  run while @is_awaited

  await sleep(longest_wait)
  @reading = :overdue
}

fn read() {
  match await Storage.get_file(key) {
    :found(file) => {
      text = await Files.read_text(file)
      spare = if text is some(read_back) { json.try_decode<Logbook>(read_back) } else { none }
      if caught_up(slot.saved.value, spare) != slot.saved.value { @recovered = spare }
    }
    :missing => {}
    :failed(_) => return
  }

  @reading = :done
}

// This follows each save, by which the slot has taken in all that was recovered.
pub fn renew() {
  @recovered = none
  write()
}

action write() {
  queue if running

  // A spare that hasn't been read may hold the only copy of a game, so it isn't replaced.
  if @reading != :done { await read() }
  if @reading == :done {
    text = json.encode(journal.book)
    if await Storage.set_file(key, File([text], key)) { return }
  }

  toasts.show(
    "Your logbook is saved, but a crash could still undo that.",
    kind: :warning,
    duration: 15s,
  )
}
