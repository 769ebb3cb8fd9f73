// What a match puts in the book, which only takes finished matches against the page.
must not panic

import ./book { Entry }
import ./duel { Duel }
import ./game { count_against }

pub fn entry_of(duel: Duel) -> Entry? {
  claim (result is not none)
    == (duel.setup.opponent is not none
      and duel.legs.second is some(second)
      and second.outcome() is not none)
  claim if result is some(entry) and duel.legs.second is some(second) {
    (chosen, other) = (duel.setup.your_team, duel.setup.your_team.rival)
    yours = count_against(duel.legs.first.knot, chosen) + count_against(second.knot, other)
    theirs = count_against(duel.legs.first.knot, other) + count_against(second.knot, chosen)
    entry.level == duel.setup.opponent
      and entry.knot == duel.setup.knot
      and entry.margin == theirs - yours
      and entry.has_star == (yours < theirs and not duel.had_help)
  }

  if not duel.setup.is_match or duel.outcome() is none { return none }
  margin = duel.lead(duel.setup.your_team.rival)
  Entry {
    level: try duel.setup.opponent,
    knot: duel.setup.knot,
    margin,
    has_star: margin > 0 and not duel.had_help,
  }
}
