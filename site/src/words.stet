// Everything that the caller says, and the phrases that describe a guest or a result. The text of
// buttons, forms and dialogs is in their own views.
import ./book { Margin, News }
import ./cast { name_of }
import ./duel { Duel }
import ./game { Game, Outcome, turns_per_game }
import ./knot { Knot, Pair, Person, Refusal, next, previous }
import ./looking_back { Hindsight }
import ./opponent { Level }
import ./score { Team, score_of, team_of }
import ./stage { Stage }

pub type Objection = resting(Person) | refused(Person, Refusal)

pub const first_leg_is_over = "The first leg is over"
pub const looking_back_title = "Looking back"
pub const back_to_the_ring = "To take that step, tap the gold ring."

pub const hints_are_hidden =
  "Hints stay hidden until the match is over, since you can still earn a star."

pub fn is_thinking(level: Level) -> Text { "{level.title} is thinking…" }
pub fn hint_to_move(person: Person) -> Text { "Hint: move {name_of(person)}" }
pub fn where_to_take(person: Person) -> Text { "Take {name_of(person)} to one of the ringed dots." }

pub fn whose_turn(duel: Duel) -> Text {
  mover = duel.game().mover()
  whose = if duel.is_yours(mover) { "Your" } else { "{duel.name_of(mover)}'s" }
  if duel.game().turns_left() <= 2 { "{whose} last turn" } else { "{whose} turn" }
}

pub fn progress(game: Game, stage: Stage) -> Text {
  played = game.turns.size
  if stage == :playing { "Turn {played + 1} of {turns_per_game}" } else { "After turn {played}" }
}

pub fn whereabouts(knot: Knot, person: Person) -> Text {
  dot = knot.places[person]
  left = "{team_of(previous(person)).name} arm to {name_of(previous(person))}"
  right = "{team_of(person).name} arm to {name_of(next(person))}"
  "{name_of(person)}, column {dot.x + 1}, row {dot.y + 1}, {left}, {right}"
}

pub fn explain(objection: Objection) -> Text {
  match objection {
    :resting(who) => "{name_of(who)} has just moved, and sits this turn out. Pick someone else."
    :refused(who, reason) => refusal(who, reason)
  }
}

fn refusal(person: Person, reason: Refusal) -> Text {
  match reason {
    :standing_still => "{name_of(person)} has to take a step."
    :too_far => "That's too far. {name_of(person)} can only step one arm's length."
    :taken(occupant) => "{name_of(occupant)} is already standing there."
    :overstretched(pair) => "{partners(pair)} couldn't reach each other, and hands never let go."
    :on_arms(trapped, pair) => "That would put {name_of(trapped)} on the arms of {partners(pair)}."
  }
}

fn partners(pair: Pair) -> Text { "{name_of(pair)} and {name_of(next(pair))}" }

// What a step does to each team's crossings, starting with the team that takes it.
fn effect(before: Knot, after: Knot, mover: Team) -> Text {
  "{change(before, after, mover)}, and {change(before, after, mover.rival)}."
}

fn change(before: Knot, after: Knot, team: Team) -> Text {
  (was, now) = (score_of(before).against(team), score_of(after).against(team))
  if now == was { return "{team.title} stays at {now}" }
  "{team.title} {if now < was { "falls" } else { "rises" }} from {was} to {now}"
}

pub fn aimed_step(game: Game, person: Person, after: Knot) -> Text {
  "If {name_of(person)} steps here, {effect(game.knot, after, game.mover())}"
}

pub fn hinted_step(game: Game, after: Knot) -> Text {
  "To step, tap the gold ring or press Enter. {effect(game.knot, after, game.mover())}"
}

// This is none before the first step of a game or a leg.
pub fn last_step(duel: Duel) -> Text? {
  turn = try duel.game().turns.last()
  team = duel.game().mover().rival
  counts = effect(turn.before, duel.game().knot, team)
  "{duel.name_of(team)} moved {name_of(turn.step.person)}. {counts}"
}

pub fn would_have_said(position: Game, hindsight: Hindsight) -> Text {
  counts = effect(position.knot, hindsight.after, position.mover())
  said =
    "A hint would have said: if {name_of(hindsight.step.person)} steps to the gold ring, {counts}"
  if hindsight.was_taken { "{said} That's the step that was taken." } else { said }
}

pub fn welcome(duel: Duel) -> Text {
  if duel.leg() == :first {
    return "Twelve guests have joined hands, and nobody may let go."
  }

  "The players have swapped teams, and the guests are back where they began."
}

pub fn verdict(outcome: Outcome, duel: Duel) -> Text {
  match outcome {
    :won(team) if duel.is_yours(team) => "You win!"
    :won(team) => "{duel.name_of(team)} wins!"
    :drawn => "A dead heat!"
  }
}

pub fn final_count(duel: Duel) -> Text {
  knot = duel.game().knot
  blue = score_of(knot).against(:blue).with_noun("crossing", "crossings")
  counts = "Blue ends with {blue}, and Orange with {score_of(knot).against(:orange)}."
  if duel.leg() == :first { return counts }
  totals = in_players_order(duel).map(team => {
    "{duel.total(team, knot)} for {if duel.is_yours(team) { "you" } else { duel.name_of(team) }}"
  })

  "{counts} The totals are {totals.join(" and ")}."
}

// You come first, or else Player 1, so that the totals keep their places when the teams swap.
pub fn in_players_order(duel: Duel) -> List<Team> {
  leader = if duel.setup.opponent is none { Team.blue } else { duel.setup.your_team }
  Team.all.sorted_by(team => duel.leg().first_team(team) != leader)
}

pub fn margin_of(margin: Margin) -> Text {
  if margin > 0 { "Won by {margin}" } else if margin < 0 { "Lost by {-margin}" } else { "Drawn" }
}

pub table announcement(news: News) -> Str? {
  :nothing       => none
  :best          => "That's a new best on this knot."
  :star          => "You've earned this knot's star!"
  :best_and_star => "A new best, and you've earned a star!"
  :unsaved       => "This result couldn't be saved in the book."
}
