import ./views/charts { Charts }

view Page() {
  <div class="desk">
    <header class="masthead"><h1>"An Island Just as Big"</h1></header>
    <main><Charts/></main>
  </div>
}
