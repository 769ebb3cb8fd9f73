must only panic explicitly

import widgets/dialog
import ./board { Board }
import ./controls { RulesButton, Sheets }
import ./duel { Duel }
import ./finale { Finale }
import ./prompts { Prompts }
import ./rules_sheet { ShortRules }
import ./scoreboard { Scoreboard }
import ./session
import ./shown
import ./timeline { Timeline }

// No button or key replaces a game that's under way, unless the player has agreed to lose it.
claim before session.start(_) {
  Duel.is_under_way returned false or dialog.confirm returned true
}

view Page() {
  <main class="dark" class.in-match={session.setup.is_match} on.keydown={controls.press_key(event)}>
    <header><h1>"Untangle " <span>"Your Own Team"</span></h1><RulesButton/><ShortRules/></header>
    <Scoreboard/>
    <div class="floor">
      <Board/>
      if shown.stage.stop() is some(:ending(outcome)) { <Finale outcome={outcome}/> }
    </div>
    <div class="panel">
      <Prompts/>
      <Timeline/>
    </div>
    <Sheets/>
  </main>
}
