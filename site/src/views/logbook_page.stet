// The logbook's screen.
import ../journal
import ./entries { Entries }

pub view LogbookPage() {
  <div class="logbook">
    if journal.book.entries.is_empty() {
      <p class="empty">
        "Nothing is logged yet. Finish a commission, and it will be entered here."
      </p>
    } else {
      <div><Entries entries={journal.book.entries}/></div>
    }
  </div>
}
