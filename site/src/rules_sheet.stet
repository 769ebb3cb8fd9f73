// The rules, in short beside the floor and in full in a dialog.
import widgets/dialog { Dialog }
import ./figures { Bead, Burst }

pub view ShortRules() {
  <p class="short-rules">
    <strong>"Drag someone a step."</strong>
    " Uncross your team's arms, and make the other team cross its own. "
    <strong>"Fewest crossings wins."</strong>
  </p>
}

// The children list the keyboard's shortcuts.
pub view FullRules(children: view(), on.close) {
  <Dialog aria-label="The rules" on.close={on.close()}>
    <div class="full-rules">
      <h2 tabindex="-1" autofocus>"How to play"</h2>
      <ol>
        <li>
          "On your turn, move "
          <strong>"any one person"</strong>
          " but the one who has just moved. Drag them, or tap them and then a ringed dot."
        </li>
        <li>
          "An arm is two and a half dots long. A step is at most one arm, and partners stay within two, since "
          <strong>"hands never let go."</strong>
        </li>
        <li>"Nobody may end up on another pair's arms."</li>
        <li>
          "After twenty turns, ten each, the team with " <strong>"fewer crossings"</strong> " wins."
        </li>
      </ol>
      <figure>
        <svg viewBox="-50 -36 100 72" aria-hidden="true">
          <path class="blue" d="M-42 -28 42 28 M-42 28 42 -28"/>
          <Burst team={:blue}/>
        </svg>
        <figcaption>
          "A color that crosses itself counts against that team alone. These decide the game."
        </figcaption>
      </figure>
      <figure>
        <svg viewBox="-50 -36 100 72" aria-hidden="true">
          <path class="blue" d="M-42 -28 42 28"/>
          <path class="orange" d="M-42 28 42 -28"/>
          <Bead/>
        </svg>
        <figcaption>"A shared crossing counts once against each team."</figcaption>
      </figure>
      <h3>"Looking back"</h3>
      <p>
        "When a game is over, drag "
        <strong>"Look back"</strong>
        " to go through it again. Footprints show the last step, and a gold arrow and ring show "
        <strong>"what a hint would have said"</strong>
        " next, for either team. That step is only to look at, and stays hidden while a match can still earn a star."
      </p>
      <h3>"Matches and stars"</h3>
      <p>
        "A match is "
        <strong>"two legs"</strong>
        " from the same opening, and you swap teams for the second. Your crossings at the end of each are added up, and the "
        <strong>"lower total"</strong>
        " wins. Once the second leg begins, the first can't be undone."
      </p>
      <p>
        "New game shows your best match on each knot, against each level. Win one with "
        <strong>"no hint and no Undo"</strong>
        ", in either leg, and that knot gets a star at that level. Single games and friends' matches don't count."
      </p>
      <details>
        <summary>"With a keyboard"</summary>
        <p>"Tab to someone, aim with the arrow keys, and press Enter to step."</p>
        children()
      </details>
      <button class="primary" on.click={on.close()}>"Back to the floor"</button>
    </div>
  </Dialog>
}
