// A game or a match as it's saved. Only the steps are kept, and they're played through the rules
// again on loading, so a damaged record can't make an illegal game.
must not panic

import json { Json }
import ./book { News }
import ./duel { Duel, GameId }
import ./game { Game, knot_after, opening_of }
import ./knot { Knot, Step }
import ./legs { Legs }
import ./opening
import ./setup { Setup }

// In a match, `steps` are the first leg's, and `second_leg` is none until that has begun.
pub data Record {
  setup: Setup,
  steps: List<Step> = [],
  second_leg: List<Step>? = none,
  had_help: Bool = false,
  news: News = :nothing,
  // Older saves have none, and so can't be known to be the same game as any other.
  id: GameId? = none,
}

pub Record is Json

pub fn record_of(duel: Duel) -> Record {
  Record {
    setup: duel.setup,
    steps: steps_in(duel.legs.first),
    second_leg: duel.legs.second.map(steps_in),
    had_help: duel.had_help,
    news: duel.news,
    id: duel.id,
  }
}

// The fresh id is for a record that has none.
pub fn duel_of(record: Record, fresh_id: GameId) -> Duel {
  spec replayed = replay(opening.tie(record.setup.knot), record.steps)
  claim terminates
  claim result.setup == record.setup and result.had_help == record.had_help
  claim result.id == (record.id else fresh_id) and result.legs.first == replayed

  // A second leg only counts if it follows the whole of a match's first.
  claim if record.second_leg is some(steps)
      and record.setup.is_match
      and replayed.outcome() is not none {
    result.legs.second == replay(opening.tie(record.setup.knot), steps)
  } else {
    result.legs.second is none
  }

  start = opening.tie(record.setup.knot)
  first = replay(start, record.steps)
  second: Game? = if record.second_leg is some(steps)
      and record.setup.is_match
      and first.outcome() is not none {
    replay(start, steps)
  } else {
    none
  }

  id = record.id else fresh_id
  Duel.restored(record.setup, id, Legs(first, second: second), record.had_help, record.news)
}

fn steps_in(game: Game) -> List<Step> { game.turns.map(turn => turn.step) }

fn replay(start: Knot, steps: [Step]) -> Game {
  claim terminates
  claim opening_of(result) == start

  // The steps are taken in order, and only an illegal one stops them.
  claim follows(result, steps)
  claim if steps.get(result.turns.size) is some(skipped) { not result.allows(skipped) }

  var game = Game(start)
  for at, step in steps {
    invariant game.turns.size == at and follows(game, steps)

    if not game.allows(step) { break }
    game.play(step)
  }

  game
}

// Whether the game's steps are the first of these.
spec fn follows(game: Game, steps: [Step]) -> Bool {
  game.turns.size <= steps.size
    and every at in 0..game.turns.size { game.turns[at].step == steps[at] }
}

pub proof fn a_saved_duel_comes_back(duel: Duel, fresh_id: GameId) {
  claim json.try_decode<Record>(json.encode(record_of(duel))) is some(loaded)
    and duel_of(loaded, fresh_id) == duel

  // The text gives back the record, and the record gives back each leg.
  a_record_reads_back(record_of(duel))
  its_steps_replay_a_game(duel.legs.first)
  if duel.legs.second is some(second) { its_steps_replay_a_game(second) }
}

pub proof fn a_record_reads_back(record: Record) {
  claim json.try_decode<Record>(json.encode(record)) == record
}

pub proof fn its_steps_replay_a_game(game: Game) {
  claim replay(opening_of(game), steps_in(game)) == game

  replayed = replay(opening_of(game), steps_in(game))
  same_steps_tie_the_same_knots(game, replayed, replayed.turns.size)
}

proof fn same_steps_tie_the_same_knots(a: Game, b: Game, turn_count: Int) {
  require 0 <= turn_count <= min(a.turns.size, b.turns.size) and opening_of(a) == opening_of(b)
  require every at in 0..turn_count { a.turns[at].step == b.turns[at].step }
  claim every at in 0..turn_count { a.turns[at] == b.turns[at] }
  claim knot_after(a, turn_count) == knot_after(b, turn_count)

  if turn_count > 0 { same_steps_tie_the_same_knots(a, b, turn_count - 1) }
}
