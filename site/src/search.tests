import ./opening
import ./samples { step, twisted }

// Minimax with no pruning and no sorting.
fn plain_lead(knot: Knot, taken: Step, team: Team, replies: Int) -> Int {
  after = knot.after(taken)
  if replies == 0 {
    return score_of(after).against(team.rival) - score_of(after).against(team)
  }

  leads = open_steps(after, taken.person)
    .map(answer => -plain_lead(after, answer, team.rival, replies - 1))
  leads.min() else panic("the sample always has an answer")
}

test "the search does as well as plain minimax" {
  (team, replies) = (each(Team.blue, Team.orange), each(0, 1))
  steps = open_steps(twisted(), none)
  chosen = best_step(twisted(), steps, team, replies) else panic("there are steps")
  leads = steps.map(other => plain_lead(twisted(), other, team, replies))
  expect leads.max() == plain_lead(twisted(), chosen, team, replies)
}

test "a step is worth taking if it only clears one's own arms, or only snarls the rival's" {
  (idle, clearing, snarling) = (step(8, 3, 8), step(5, 7, 3), step(5, 6, 5))
  expect best_step(twisted(), [idle, clearing], :blue, 0) == clearing
  expect best_step(twisted(), [clearing, idle], :orange, 0) == idle
  expect best_step(twisted().after(clearing), [idle, snarling], :orange, 0) == snarling
}

test "with no steps there's no choice" { expect best_step(twisted(), [], :blue, 2) is none }

test "of the steps with the largest lead, the one that snarls the rival most is taken" {
  (knot, team) = (opening.tie(each(1..=5)), each(Team.blue, Team.orange))
  steps = open_steps(knot, none)
  chosen = score_of(knot.after(best_step(knot, steps, team, 0) else panic("there are steps")))
  for other in steps.map(other => score_of(knot.after(other))) {
    if other.lead(team) == chosen.lead(team) {
      expect other.against(team.rival) <= chosen.against(team.rival)
    }
  }
}
