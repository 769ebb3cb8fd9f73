import ./board { Board }
import ./scoreboard { Scoreboard }
import ./session

view Page() {
  <main class="dark">
    <header><h1>"Untangle " <span>"Your Own Team"</span></h1></header>
    <Scoreboard/>
    <div class="stage"><Board knot={session.game.knot}/></div>
  </main>
}
