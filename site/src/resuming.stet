// Which game a tab opens with. It has two saves to go by: its own, if it's being reloaded, and the
// latest that any tab made.
must not panic

import ./duel { Duel, GameId }
import ./knot { Step }
import ./record { Record, duel_of, record_of }

pub data Resumption {
  duel: Duel,
  // Whether the latest save is of this game, and lacks only its id. It then has to be saved again,
  // or each tab that resumed it would give it a different one.
  must_save_id: Bool,
}

// A first visit's game has no id yet, and nor has an older save, so those get the fresh one.
pub fn resume(own: Record?, latest: Record, fresh_id: GameId) -> Resumption {
  claim result.duel == duel_of(to_resume(own, latest), fresh_id)

  // The latest save is written again only if that adds a missing id, and changes nothing else.
  claim result.must_save_id == (latest == Record { ..record_of(result.duel), id: none })

  duel = duel_of(to_resume(own, latest), fresh_id)
  must_save_id = latest.id is none and Record { ..latest, id: duel.id } == record_of(duel)
  Resumption { duel, must_save_id }
}

// A tab keeps its own game, unless the latest save is the same game and carries on from it.
fn to_resume(own: Record?, latest: Record) -> Record {
  claim if own is some(kept) { carries_on(result, kept) }
  claim if own is some(kept) and not (is_same_game(latest, kept) and carries_on(latest, kept)) {
    result == kept
  } else {
    result.id == latest.id
      and result.setup == latest.setup
      and result.steps == latest.steps
      and result.second_leg == latest.second_leg
      and result.had_help == (latest.had_help or own?.had_help == true)
  }

  // A tab never gets another game, or anything from one, however alike the two are.
  claim if own is some(kept) {
    result.id == kept.id and (result == kept or is_same_game(latest, kept))
  }

  // Help is never forgotten, whatever another tab has saved.
  claim if own?.had_help == true { result.had_help }

  kept = own else return latest
  if not continues(latest, kept) { return kept }

  // If the other tab has added nothing, a finished match keeps its own news.
  furthest = if continues(kept, latest) { kept } else { latest }
  Record { ..furthest, had_help: latest.had_help or kept.had_help }
}

fn continues(later: Record, earlier: Record) -> Bool {
  if later.id is none or later.id != earlier.id or later.setup != earlier.setup { return false }
  begun = earlier.second_leg else return later.steps.starts_with(earlier.steps)
  later.steps == earlier.steps and later.second_leg is some(steps) and steps.starts_with(begun)
}

spec fn is_same_game(a: Record, b: Record) -> Bool { a.id is some(id) and b.id == id }

// Whether the later record has the earlier one's knot, its players, its legs and every one of its
// steps. A first leg can't grow once the second has begun.
spec fn carries_on(later: Record, earlier: Record) -> Bool {
  later.setup == earlier.setup
    and has_all(later.steps, earlier.steps)
    and if earlier.second_leg is some(begun) {
      later.steps == earlier.steps and later.second_leg is some(steps) and has_all(steps, begun)
    }
}

spec fn has_all(later: [Step], earlier: [Step]) -> Bool {
  every at, step in earlier { later.get(at) == step }
}
