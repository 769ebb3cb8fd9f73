// A game as it's saved. Only the steps are kept, and they're played through the rules again on
// loading, so a damaged record can't make an illegal game.
import json { Json }
import ./game { Game }
import ./knot { Step }
import ./opening { KnotNumber }

pub data Setup { knot: KnotNumber }
pub data Record { setup: Setup, steps: List<Step> = [] }
pub Setup is Json
pub Record is Json

pub fn Record.new(setup: Setup, game: Game) -> Record {
  Record { setup, steps: game.turns.map(turn => turn.step) }
}

pub fn Record.replay(self) -> Game {
  var game = Game(opening.tie(@setup.knot))
  for step in @steps {
    if not game.allows(step) { break }
    game.play(step)
  }

  game
}
