// Like the caller at a barn dance, this says whose turn it is and what has just happened.
import ./cast { name_of }
import ./game { turns_per_game }
import ./hand
import ./session
import ./words

fn headline() -> Text {
  if session.outcome is some(outcome) {
    return if session.shows_ending { words.verdict(outcome, session.setup) } else { "Looking back" }
  }

  if session.thinker is some(level) { return "{level.title} is thinking…" }
  if hand.hinted is not none and hand.held is some(person) { return "Hint: move {name_of(person)}" }
  mover = session.shown.mover()
  whose = if session.setup.is_yours(mover) { "Your" } else { "{mover.title}'s" }
  if session.shown.turns_left() <= 2 { "{whose} last turn" } else { "{whose} turn" }
}

fn commentary() -> Text {
  game = session.shown
  if session.shows_ending { return words.final_count(game.knot) }
  if hand.objection is some(objection) { return words.explain(objection) }
  if hand.intent is some(step) {
    effect = words.effect(game.knot, hand.preview, game.mover())
    if step.to == hand.hinted { return "To step, tap the gold ring or press Enter. {effect}" }
    return "If {name_of(step.person)} steps here, {effect}"
  }

  if hand.hinted is not none { return "To take that step, tap the gold ring." }
  if hand.held is some(person) { return "Take {name_of(person)} to one of the ringed dots." }
  turn = game.turns.last() else return "Twelve guests have joined hands, and nobody may let go."
  team = game.mover().rival
  effect = words.effect(turn.before, game.knot, team)
  "{session.setup.name_of(team)} moved {name_of(turn.step.person)}. {effect}"
}

fn progress() -> Text {
  played = session.shown.turns.size
  if session.outcome is none {
    "Turn {played + 1} of {turns_per_game}"
  } else {
    "After turn {played}"
  }
}

pub view Caller() {
  <section class="caller {session.spotlight?.name else "level"}" role="status">
    <h2>{headline()}</h2>
    <small>{progress()}</small>
    <p class.objection={hand.objection is not none}>{commentary()}</p>
  </section>
}
