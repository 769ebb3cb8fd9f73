// Like the caller at a barn dance, this says whose turn it is and what has just happened.
import ./cast { name_of }
import ./game { turns_per_game }
import ./hand
import ./looking_back { hides_hints }
import ./session
import ./shown
import ./thinking
import ./words

fn headline() -> Text {
  match shown.stage {
    :playing => call_to_play()
    :stopped(:between_legs) => "The first leg is over"
    :stopped(:ending(outcome)) => words.verdict(outcome, session.duel)
    :looking_back(_) => "Looking back"
  }
}

fn call_to_play() -> Text {
  if thinking.thinker is some(level) { return "{level.title} is thinking…" }
  if hand.hinted is not none and hand.held is some(person) { return "Hint: move {name_of(person)}" }
  mover = shown.game.mover()
  whose = if session.duel.is_yours(mover) { "Your" } else { "{session.duel.name_of(mover)}'s" }
  if shown.game.turns_left() <= 2 { "{whose} last turn" } else { "{whose} turn" }
}

fn commentary() -> Text {
  game = shown.game
  if shown.stage is :stopped(_) { return words.final_count(session.duel) }
  if hand.objection is some(objection) { return words.explain(objection) }
  if hand.intent is some(step) {
    effect = words.effect(game.knot, hand.preview, game.mover())
    if step.to == hand.hinted { return "To step, tap the gold ring or press Enter. {effect}" }
    return "If {name_of(step.person)} steps here, {effect}"
  }

  if hand.hinted is not none { return "To take that step, tap the gold ring." }
  if hand.held is some(person) { return "Take {name_of(person)} to one of the ringed dots." }
  turn = game.turns.last() else return words.welcome(shown.duel)
  team = game.mover().rival
  effect = words.effect(turn.before, game.knot, team)
  "{shown.duel.name_of(team)} moved {name_of(turn.step.person)}. {effect}"
}

fn afterthought() -> Text? {
  if shown.hindsight is some(hindsight) { return words.would_have_said(shown.game, hindsight) }
  if shown.stage is not :looking_back(_) or not hides_hints(session.duel) { return none }
  "Hints stay hidden until the match is over, since you can still earn a star."
}

fn progress() -> Text {
  played = shown.game.turns.size
  if shown.stage != :playing { "After turn {played}" } else { "Turn {played + 1} of {turns_per_game}" }
}

pub view Caller() {
  <section class="caller {shown.spotlight?.name else "level"}" role="status">
    <h2>{headline()}</h2>
    <small>{progress()}</small>
    <p class.objection={hand.objection is not none}>{commentary()}</p>
    if shown.stage is :stopped(_) and words.announcement(session.duel.news) is some(news) {
      <strong class="news">{news}</strong>
    }
  </section>
}

// This goes below the buttons, so that they stay where they are when it comes and goes.
pub view Afterthought() {
  <div class="afterthought" role="status">
    if afterthought() is some(said) { <p class="hindsight">{said}</p> }
  </div>
}
