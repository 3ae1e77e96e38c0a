import widgets/tooltips
import ./views/harbor { Harbor }

view Page() {
  <div class="desk">
    <header class="masthead"><h1>"An Island Just as Big"</h1></header>
    <main><Harbor/></main>
    <tooltips.Tooltips/>
  </div>
}
