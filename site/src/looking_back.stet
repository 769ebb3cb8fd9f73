// What a hint would have said at each moment of a game or a match, once play has stopped.
must not panic

import ./book_entry { entry_of }
import ./duel { Duel }
import ./game { Turn }
import ./knot { Knot, Step }
import ./opponent { hint }

// The step that a hint would have given, where it would have led, and whether it was played next.
pub data Hindsight { step: Step, after: Knot, was_taken: Bool }

// The second leg has the same opening as the first, so the first's hints would help to win a star.
pub fn hides_hints(duel: Duel) -> Bool {
  claim result
    == (duel.setup.is_match
      and duel.setup.opponent is not none
      and not duel.had_help
      and duel.legs.second is none
      and duel.legs.first.outcome() is not none)

  duel.is_between_legs() and duel.setup.opponent is not none and not duel.had_help
}

// What's shown to someone who looks back to that moment.
pub fn hindsight_at(duel: Duel, moment: Size) -> Hindsight? {
  spec position = duel.rewound(moment).game()
  claim (result is not none)
    == (duel.game().outcome() is not none and position.outcome() is none and not hides_hints(duel))
  claim if result is some(hindsight) {
    hindsight.step == hint(position)
      and position.allows(hindsight.step)
      and hindsight.after == position.knot.after(hindsight.step)
      and hindsight.was_taken
        == (duel.rewound(moment + 1).game().turns
          == position.turns + [Turn { before: position.knot, step: hindsight.step }])
  }

  // Nobody is shown a step in a match that could still go into the book with a star.
  claim if result is not none and duel.setup.is_match and duel.setup.opponent is not none {
    duel.had_help or entry_of(duel) is not none
  }

  if duel.game().outcome() is none or hides_hints(duel) { return none }
  then = duel.legs.rewound(moment)
  step = try hint(then.game())
  played = duel.legs.whole_leg_at(moment).turns.get(then.game().turns.size)
  Hindsight { step, after: then.game().knot.after(step), was_taken: played?.step == step }
}
