import ./board { Board }
import ./opening

view Page() {
  <main class="dark">
    <header><h1>"Untangle " <span>"Your Own Team"</span></h1></header>
    <div class="stage"><Board knot={opening.tie(1)}/></div>
  </main>
}
