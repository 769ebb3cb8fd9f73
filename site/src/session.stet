// The game that's being played. Each tab plays its own, and a reload resumes the last one saved.
import storage
import ./knot { Step }
import ./record { Record, Setup }

live saved = storage.slot("game", Record { setup: Setup { knot: 1 } })

pub var setup = @saved.value.setup
pub var game = @saved.value.replay()

pub live outcome = @game.outcome()
pub live is_players_turn = @outcome is none

pub fn play(step: Step) {
  @game.play(step)
  @saved.set(Record(@setup, @game))
}
