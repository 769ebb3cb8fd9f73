import ./board { Board }
import ./caller { Caller }
import ./controls { GameButtons, RulesButton, Sheets }
import ./rules_sheet { ShortRules }
import ./scoreboard { Scoreboard }
import ./timeline { Timeline }

view Page() {
  <main class="dark" on.keydown={controls.press_key(event)}>
    <header><h1>"Untangle " <span>"Your Own Team"</span></h1><RulesButton/><ShortRules/></header>
    <Scoreboard/>
    <div class="stage"><Board/></div>
    <div class="panel"><Caller/><GameButtons/><Timeline/></div>
    <Sheets/>
  </main>
}
