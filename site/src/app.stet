import widgets/tooltips
import ./views/charts { Charts }
import ./views/toolbar { Toolbar }

view Page() {
  <div class="desk">
    <header class="masthead"><h1>"An Island Just as Big"</h1></header>
    <main>
      <Charts/>
      <Toolbar/>
    </main>
    <tooltips.Tooltips/>
  </div>
}
