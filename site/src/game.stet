// A game: whose turn it is, who may be moved, and who wins.
import ./floor { Dot, dots_per_side }
import ./knot { Knot, Person, Step, party_size }
import ./score { Score, Team, crossings, score_of }

pub const turns_per_game = 20

pub data Turn { before: Knot, step: Step }

pub type Game { pub readonly knot: Knot, pub readonly turns: List<Turn> = [] }
  claim @turns.size <= 20
  // Nobody is moved twice running.
  claim every later in 1..@turns.size { @turns[later].step.person != @turns[later - 1].step.person }
  // Each turn was legal, and led to the knot that follows it.
  claim every later in 1..@turns.size { leads_to(@turns[later - 1], @turns[later].before) }
  claim if @turns.last() is some(latest) { leads_to(latest, @knot) }

spec fn leads_to(turn: Turn, knot: Knot) -> Bool {
  turn.before.allows(turn.step) and knot == turn.before.after(turn.step)
}

pub type Outcome = won(Team) | drawn

pub fn Game.new(knot: Knot) -> Game {
  claim result.knot == knot and result.turns.is_empty()

  Game { knot }
}

// The knot that the first so many steps led to.
pub spec fn knot_after(game: Game, turn_count: Int) -> Knot {
  require 0 <= turn_count <= game.turns.size

  if turn_count == 0 { return opening_of(game) }
  turn = game.turns[turn_count - 1]
  turn.before.after(turn.step)
}

pub spec fn opening_of(game: Game) -> Knot {
  if game.turns.is_empty() { game.knot } else { game.turns[0].before }
}

// Turns are numbered from 0, so Blue steps first and Orange last.
pub fn team_on_turn(turn: Int) -> Team {
  claim if turn == 0 { result == :blue }
  claim if turn == 19 { result == :orange }

  if turn % 2 == 0 { :blue } else { :orange }
}

pub fn Game.mover(self) -> Team { team_on_turn(@turns.size) }

pub fn Game.turns_left(self) -> Int {
  // The opponent's claim relies on this, for where its search has to stop.
  claim @turns.size + result == 20

  turns_per_game - @turns.size
}

// The person who was just moved sits out the next turn.
pub fn Game.resting(self) -> Person? { @turns.last()?.step.person }

pub fn Game.allows(self, step: Step) -> Bool {
  // Either team may move anyone but the person who was just moved, for twenty turns.
  spec was_just_moved = @turns.size > 0 and @turns[@turns.size - 1].step.person == step.person
  claim result == (@turns.size < 20 and not was_just_moved and @knot.refusal(step) is none)

  @turns_left() > 0 and @resting() != step.person and @knot.allows(step)
}

pub fn Game.play(edit self, step: Step) {
  require @allows(step)
  claim @knot == (old @knot).after(step)
  claim @turns == old @turns + [Turn { before: old @knot, step }]
  claim @mover() == (old @mover()).rival and @resting() == step.person
  claim opening_of(self) == opening_of(old self)

  // Undoing the step gives back the game as it was.
  claim @rewound(old @turns.size) == old self

  after = @knot.after(step)
  @turns.push(Turn { before: replace(edit @knot, after), step })
}

// The game as it stood after this many turns.
pub fn Game.rewound(self, turn_count: Size) -> Game {
  claim result.turns == @turns[..min(turn_count, @turns.size)]
  claim result.knot == knot_after(self, min(turn_count, @turns.size))
  claim opening_of(result) == opening_of(self)

  undone = @turns.get(turn_count) else return self
  Game { knot: undone.before, turns: @turns[..turn_count] }
}

// The score at the start, and then after each turn.
pub fn Game.scores(self) -> List<Score> {
  claim result.size == @turns.size + 1
  claim every turn_count in 0..=@turns.size {
    result[turn_count] == score_of(knot_after(self, turn_count))
  }

  @turns.map(turn => score_of(turn.before)) + [score_of(@knot)]
}

// This is none while the game goes on. If nobody could step at all, the game would end early.
pub fn Game.outcome(self) -> Outcome? {
  claim (result is none) == any step: Step { @allows(step) }
  claim if @turns.size == 20 { result is not none }
  claim result is none or every team: Team {
    (result == Outcome.won(team)) == (count_against(@knot, team) < count_against(@knot, team.rival))
  }

  // If any step is open, the first of them shows that one is allowed.
  spec steps = open_steps(@knot, @resting())
  prove steps.is_empty() or (steps.has(steps[0]) and @allows(steps[0]) == (@turns_left() > 0))

  if @turns_left() > 0 and not open_steps(@knot, @resting()).is_empty() { return none }
  if score_of(@knot).cleaner() is some(team) { :won(team) } else { :drawn }
}

pub spec fn count_against(knot: Knot, team: Team) -> Int {
  crossings(knot).count(crossing => crossing.involves(team))
}

// Every step that anyone but the resting person can take.
pub fn open_steps(knot: Knot, resting: Person?) -> List<Step> {
  claim every step: Step {
    result.has(step) == (resting != step.person and knot.allows(step))
  }

  claim has_no_repeats(result)

  var steps = List<Step>()
  for person in 0..party_size {
    invariant every step: Step {
      steps.has(step) == (step.person < person and resting != step.person and knot.allows(step))
    }

    if resting != person { steps.append(steps_of(knot, person)) }
  }

  steps
}

pub fn steps_of(knot: Knot, person: Person) -> List<Step> {
  claim every step: Step {
    result.has(step) == (step.person == person and knot.allows(step))
  }

  claim has_no_repeats(result)

  // An arm's length is under three dots, so only the nearest columns and rows need trying.
  home = knot.places[person]
  var steps = List<Step>()
  for x in max(home.x - 2, 0)..min(home.x + 3, dots_per_side) {
    invariant every step: Step {
      steps.has(step) == (step.person == person and knot.allows(step) and step.to.x < x)
    }

    for y in max(home.y - 2, 0)..min(home.y + 3, dots_per_side) {
      invariant every step: Step {
        steps.has(step)
          == (step.person == person and knot.allows(step) and (step.to.x, step.to.y) < (x, y))
      }

      candidate = Step { person, to: Dot { x, y } }
      if knot.allows(candidate) { steps.push(candidate) }
    }
  }

  steps
}

spec fn has_no_repeats(steps: [Step]) -> Bool {
  every later in 0..steps.size {
    every earlier in 0..later { steps[earlier] != steps[later] }
  }
}
