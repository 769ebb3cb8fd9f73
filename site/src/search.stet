// The search for a good step. A knot is worth the rival's crossings less one's own, so a step is
// judged by how it helps one team and hinders the other at once.
import ./game { open_steps, turns_per_game }
import ./knot { Knot, Step }
import ./minimax { secures, secures_less_too }
import ./score { Team, score_of }

// Twelve pairs can cross in only 66 ways, so no lead is as large as this.
const beyond_any_lead = 100

type Bound = Int where -beyond_any_lead <= it <= beyond_any_lead

// A search never looks past the end of the game.
pub type Replies = Int where 0 <= it < turns_per_game

// Of two steps that come out the same, this takes the one that looks better now.
pub fn best_step(knot: Knot, steps: [Step], team: Team, replies: Replies) -> Step? {
  require every step in steps { knot.allows(step) }
  claim (result is none) == steps.is_empty()
  claim if result is some(best) { steps.has(best) }
  claim if result is some(best) {
    every margin in -66..=66 {
      every other in steps {
        if secures(knot, other, team, replies, margin) {
          secures(knot, best, team, replies, margin)
        }
      }
    }
  }

  candidates = ranked(knot, steps, team)
  var best = try candidates.first()
  var best_lead: Bound = -beyond_any_lead
  for at, step in candidates {
    invariant every margin in -66..=66 {
      if margin <= best_lead {
        secures(knot, best, team, replies, margin)
      } else {
        every earlier in candidates[..at] { not secures(knot, earlier, team, replies, margin) }
      }
    }

    lead = lead_after(knot, step, team, replies, best_lead, beyond_any_lead)
    if lead > best_lead {
      prove every margin in -66..=lead { secures(knot, step, team, replies, margin) } by {
        secures_less_too(knot, step, team, replies, margin, lead)
      }

      best = step
      best_lead = lead
    }
  }

  best
}

// The lead that the step secures, by minimax with alpha-beta pruning. A lead outside `low..=high`
// can't change the caller's choice, so it's reported as that limit.
fn lead_after(
  knot: Knot,
  step: Step,
  team: Team,
  replies: Replies,
  low: Bound,
  high: Bound,
) -> Bound {
  require knot.allows(step) and low <= high
  decreases replies
  claim low <= result <= high
  claim every margin in low + 1..=high {
    (result >= margin) == secures(knot, step, team, replies, margin)
  }

  after = knot.after(step)
  answers = likely_answers(after, step, team.rival, replies)
  if answers.is_empty() { return score_of(after).lead(team).clamp(low, high) }

  prove replies > 0 and not open_steps(after, step.person).is_empty() by {
    prove answers.has(answers[0])
  }

  prove every margin in low + 1..=high {
    secures(knot, step, team, replies, margin) == every answer in answers {
      not secures(after, answer, team.rival, replies - 1, 1 - margin)
    }
  }

  var worst = high
  for at, answer in answers {
    invariant every margin in low + 1..=high {
      (worst >= margin) == every earlier in answers[..at] {
        not secures(after, earlier, team.rival, replies - 1, 1 - margin)
      }
    }

    worst = -lead_after(after, answer, team.rival, replies - 1, -worst, -low)
    if worst == low { break }
  }

  worst
}

// Trying strong answers first lets the search skip more. On the last turn, sorting costs more than
// it saves.
fn likely_answers(knot: Knot, step: Step, team: Team, replies: Replies) -> List<Step> {
  claim every answer: Step {
    result.has(answer) == (replies > 0 and open_steps(knot, step.person).has(answer))
  }

  match replies {
    0 => []
    1 => open_steps(knot, step.person)
    else => ranked(knot, open_steps(knot, step.person), team)
  }
}

// The largest lead comes first, and among equal leads, the one that snarls the rival most. Players
// who tidy up instead soon have almost no knot left to play with.
fn ranked(knot: Knot, steps: [Step], team: Team) -> List<Step> {
  proved require every step in steps { knot.allows(step) }
  claim every step: Step { result.has(step) == steps.has(step) }

  var scored = steps.map(step => (step, score_of(knot.after(step))))
  scored.sort_by(((_, score)) => (-score.lead(team), -score.against(team.rival)))
  scored.map(((step, _)) => step)
}
