import widgets/dialog
import widgets/shortcuts
import widgets/tabs
import widgets/toasts
import widgets/tooltips
import ./commands
import ./course
import ./dredger
import ./game
import ./gangway
import ./helm
import ./journal
import ./rules/order { Order }
import ./views/harbor { Harbor }
import ./views/help { Help }
import ./views/logbook_page { LogbookPage }

// Whatever the player does, only a score that the board gave is logged, and an entry is struck out
// only after a yes. Nothing else writes to the browser's storage.
claim before journal.record(entry) { Order.judge returned :scored(entry.score) }
claim before journal.record_leg(_, _, entry) { Order.judge returned :scored(entry.score) }
claim before journal.strike_out(_) { dialog.confirm returned true }
claim never uses Storage.set except [journal.record, journal.record_leg, journal.strike_out]

// Entering or leaving a voyage asks before it discards land.
claim before game.embark(_) { gangway.may_discard returned true }
claim before game.go_ashore() { gangway.may_discard returned true }

table Screen | title: Str {
  harbor     | "Harbor"
  logbook    | "Logbook"
}

var screen = Screen.harbor
var listener = shortcuts.Listener()

// A chart that's off the screen won't hear its pointer or its keys being let go.
fn show(chosen: Screen) {
  helm.release_all()
  dredger.shut_jet()
  @screen = chosen
}

fn press(event: KeyEvent) {
  if @screen != :harbor or course.passage?.stage is some(:summary(_)) { return }
  commands.perform(@listener.press(event, commands.all) else return)
}

view Page() {
  <div class="desk" on.keydown={press(event)}>
    <header class="masthead">
      <h1>"An Island Just as Big"</h1>
      <tabs.Tabs
        id="screens"
        aria-label="Screens"
        items={Screen.all}
        selected={@screen}
        on.select={show(value)}
      >
        view label(choice) { {choice.title} }
      </tabs.Tabs>
      <Help/>
    </header>
    <main>
      <tabs.Panel id="screens">
        match @screen {
          :harbor => <Harbor/>
          :logbook => <LogbookPage on.open={if await gangway.open_voyage(value) { show(:harbor) }}/>
        }
      </tabs.Panel>
    </main>
    <dialog.ConfirmDialog/>
    <toasts.ToastList/>
    <tooltips.Tooltips/>
  </div>
}
