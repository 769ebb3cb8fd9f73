// A banner and confetti over the floor when a game or a match ends. Both clear, to leave the knot
// in view.
import ./game { Outcome }
import ./session
import ./words

const confetti_count = 70

pub view Finale(outcome: Outcome) {
  <div class="finale {if outcome is :won(team) { team.name } else { "level" }}" aria-hidden="true">
    <p>{words.verdict(outcome, session.duel)}</p>
    if outcome is :won(team) and session.duel.level_of(team) is none {
      // Multiplying by numbers that share no factor scatters the pieces well enough.
      for piece in 0..confetti_count {
        <i
          style.left="{piece * 37 % 100}%"
          style.animation-delay="{piece * 613 % 1400}ms"
          style.animation-duration="{1800 + piece * 271 % 1300}ms"
        ></i>
      }
    }
  </div>
}
