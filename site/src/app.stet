import widgets/dialog
import widgets/tabs
import widgets/tooltips
import ./views/harbor { Harbor }
import ./views/logbook_page { LogbookPage }

table Screen | title: Str {
  harbor     | "Harbor"
  logbook    | "Logbook"
}

var screen = Screen.harbor

view Page() {
  <div class="desk">
    <header class="masthead">
      <h1>"An Island Just as Big"</h1>
      <tabs.Tabs
        id="screens"
        aria-label="Screens"
        items={Screen.all}
        selected={@screen}
        on.select={@screen = value}
      >
        view label(choice) { {choice.title} }
      </tabs.Tabs>
    </header>
    <main>
      <tabs.Panel id="screens">
        match @screen {
          :harbor => <Harbor/>
          :logbook => <LogbookPage/>
        }
      </tabs.Panel>
    </main>
    <dialog.ConfirmDialog/>
    <tooltips.Tooltips/>
  </div>
}
