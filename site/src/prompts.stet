// What the player reads and presses: the caller's words, the buttons, and a hint that's looked back
// at.
import ./caller { Afterthought, Caller }
import ./controls { GameButtons }
import ./shown

pub view Prompts() {
  has_stopped = shown.stage != :playing

  <div class="prompts" class.has-stopped={has_stopped}>
    <Caller/>
    <GameButtons/>
    if has_stopped { <Afterthought/> }
  </div>
}
