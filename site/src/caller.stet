// Like the caller at a barn dance, this says whose turn it is and what has just happened. It only
// chooses what to say, and words.stet has the wording.
import ./hand
import ./looking_back { hides_hints }
import ./session
import ./shown
import ./thinking
import ./words

fn headline() -> Text {
  match shown.stage {
    :playing => call_to_play()
    :stopped(:between_legs) => words.first_leg_is_over
    :stopped(:ending(outcome)) => words.verdict(outcome, session.duel)
    :looking_back(_) => words.looking_back_title
  }
}

fn call_to_play() -> Text {
  if thinking.thinker is some(level) { return words.is_thinking(level) }
  if hand.hinted is not none and hand.held is some(person) { return words.hint_to_move(person) }
  words.whose_turn(session.duel)
}

fn commentary() -> Text {
  if shown.stage is :stopped(_) { return words.final_count(session.duel) }
  if hand.objection is some(objection) { return words.explain(objection) }
  if hand.intent is some(step) {
    if step.to == hand.hinted { return words.hinted_step(shown.game, hand.preview) }
    return words.aimed_step(shown.game, step.person, hand.preview)
  }

  if hand.hinted is not none { return words.back_to_the_ring }
  if hand.held is some(person) { return words.where_to_take(person) }
  words.last_step(shown.duel) else words.welcome(shown.duel)
}

fn afterthought() -> Text? {
  if shown.hindsight is some(hindsight) { return words.would_have_said(shown.game, hindsight) }
  if shown.stage is :looking_back(_) and hides_hints(session.duel) { return words.hints_are_hidden }
  none
}

pub view Caller() {
  <section class="caller {shown.spotlight?.name else "level"}" role="status">
    <h2>{headline()}</h2>
    <small>{words.progress(shown.game, shown.stage)}</small>
    <p class.objection={hand.objection is not none}>{commentary()}</p>
    if shown.stage is :stopped(_) and words.announcement(session.duel.news) is some(news) {
      <strong class="news">{news}</strong>
    }
  </section>
}

// This goes below the buttons, so that they stay where they are when it comes and goes.
pub view Afterthought() {
  <div class="afterthought" role="status">
    if afterthought() is some(said) { <p class="hindsight">{said}</p> }
  </div>
}
