// What it means for a step to be good. This is never run, and the search is proved to agree with
// it.
import ./game { count_against, open_steps }
import ./knot { Knot, Step }
import ./score { Team }

// Whether the team is sure to lead by `margin`, when this step has been followed by `replies` more.
pub spec fn secures(knot: Knot, step: Step, team: Team, replies: Int, margin: Int) -> Bool {
  if not knot.allows(step) { return false }
  after = knot.after(step)
  answers = open_steps(after, step.person)
  if replies <= 0 or answers.is_empty() {
    return count_against(after, team.rival) - count_against(after, team) >= margin
  }

  every answer in answers {
    not secures(after, answer, team.rival, replies - 1, 1 - margin)
  }
}

pub proof fn secures_less_too(
  knot: Knot,
  step: Step,
  team: Team,
  replies: Int,
  less: Int,
  more: Int,
) {
  require less <= more
  claim if secures(knot, step, team, replies, more) { secures(knot, step, team, replies, less) }

  if replies > 0 and knot.allows(step) {
    after = knot.after(step)
    prove every answer in open_steps(after, step.person) {
      if secures(after, answer, team.rival, replies - 1, 1 - less) {
        secures(after, answer, team.rival, replies - 1, 1 - more)
      }
    } by {
      secures_less_too(after, answer, team.rival, replies - 1, 1 - more, 1 - less)
    }
  }
}
