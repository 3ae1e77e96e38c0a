// Notices damage to the saved logbook, and sees that a save doesn't destroy the damaged text.
import browser
import page
import storage
import widgets/toasts
import ./rules/logbook { Logbook }
import ./slot

// A slot copies a text that it couldn't read in full to one of these, if there's room.
const aside_keys = ["logbook.unread", "logbook.replaced"]

// The logbook's own slot salvages what it can. This one reads the same text, but all or nothing.
live strict = storage.slot(slot.key, Logbook())
pub live is_found = @strict.is_unreadable

// The damaged texts that a save could displace, including any that were set aside earlier.
pub fn texts() -> List<Text> {
  @strict.read_again()
  texts_under(if @is_found { [slot.key] + aside_keys } else { aside_keys })
}

// What's been set aside gives up its room to the logbook. Returns false if there was nothing.
pub fn make_room() -> Bool {
  if texts_under(aside_keys).is_empty() { return false }
  for aside in aside_keys { _ = Storage.set(:local, aside, none) }
  true
}

// Each text that has lost its place goes to a file, or the player is told that it couldn't.
pub fn keep(damaged: [Text]) {
  for text in damaged {
    if not texts_under([slot.key] + aside_keys).has(text) { file_away(text) }
  }
}

fn texts_under(keys: [Str]) -> List<Text> { keys.filter_map(name => Storage.get(:local, name)) }

// Files have far more room than texts do.
action file_away(damaged: Text) {
  overlap if running

  name = "logbook.damaged/{page.uuid()}"
  if not await Storage.set_file(name, File([damaged], name)) {
    toasts.show(
      "There was no room, so no copy of the damaged logbook was kept.",
      kind: :warning,
      duration: 0s,
    )
  }
}
