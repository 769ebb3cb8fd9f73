import ./board { Board }
import ./caller { Caller }
import ./scoreboard { Scoreboard }
import ./session

view Page() {
  <main class="dark">
    <header><h1>"Untangle " <span>"Your Own Team"</span></h1></header>
    <Scoreboard/>
    <div class="stage"><Board/></div>
    <div class="panel"><Caller/></div>
  </main>
}
