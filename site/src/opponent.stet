// The page as a player. Every level weighs both teams' crossings, and they differ only in how many
// steps they notice, and how far ahead they look.
import json { Json }
import ./game { Game, open_steps }
import ./knot { Step }
import ./minimax { secures }
import ./search { best_step }

pub table Level | title: Str | replies: Size | summary: Str {
  playful       | "Playful"  | 0             | "Notices only one step in five."
  crafty        | "Crafty"   | 1             | "Tries every step, and your answer to it."
  ruthless      | "Ruthless" | 2             | "Also plans its answer to your answer."
}

pub Level is Json

// Each level looks as far ahead as its summary says.
claim (Level.playful.replies, Level.crafty.replies, Level.ruthless.replies) == (0, 1, 2)

const playful_notices_one_in = 5

// Returns none only if the game is over.
pub fn choose(game: Game, level: Level) -> Step? {
  spec replies = min(level.replies, game.turns_left() - 1)
  claim terminates
  claim (result is none) == (game.outcome() is not none)
  claim if result is some(chosen) { game.allows(chosen) }

  // No step that it noticed is sure of a larger lead.
  claim if result is some(chosen) {
    every margin in -66..=66 {
      every other in noticed(game, level) {
        if secures(game.knot, other, game.mover(), replies, margin) {
          secures(game.knot, chosen, game.mover(), replies, margin)
        }
      }
    }
  }

  if game.turns_left() == 0 { return none }
  best_step(
    game.knot,
    noticed(game, level),
    game.mover(),
    min(level.replies, game.turns_left() - 1),
  )
}

// A hint is the step that Crafty would take, whoever is playing.
pub fn hint(game: Game) -> Step? { choose(game, :crafty) }

pub fn noticed(game: Game, level: Level) -> List<Step> {
  spec all = open_steps(game.knot, game.resting())
  claim level == :playful or result == all
  claim result.is_empty() == all.is_empty() and every step in result { all.has(step) }

  // Playful notices every fifth step, as its summary says.
  claim if level == :playful {
    result.size == (all.size + 4) / 5 and every at in 0..result.size { result[at] == all[5 * at] }
  }

  steps = open_steps(game.knot, game.resting())
  if level != :playful { return steps }
  List.filled_by(
    steps.size.ceil_div(playful_notices_one_in),
    at => steps[at * playful_notices_one_in],
  )
}
