// The logbook among the browser's texts, which every tab shares. Only journal.stet changes it.
import storage
import ./rules/logbook { Logbook, salvage }

pub const key = "logbook"

pub live saved = storage.slot(key, Logbook(), from_text: read_any)

// A slot won't save over a text that it can't read at all, unless it has room for a copy.
fn read_any(text: Str) -> Logbook? { salvage(text) else Logbook() }

// A slot holds on to a change that it couldn't save, and tries again only with the next change.
pub fn save_again() {
  @saved.change(_ => {})
}
