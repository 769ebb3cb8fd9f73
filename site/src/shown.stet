// What the page shows. That's the session's game, or an earlier state of it while someone looks
// back.
import ./looking_back { hindsight_at }
import ./score { Team }
import ./session

pub live duel = if session.looking_back_to is some(moment) {
  session.duel.rewound(moment)
} else {
  session.duel
}

pub live game = @duel.game()
pub live shows_ending = session.has_stopped and @duel.moment() == session.duel.moment()
pub live hindsight = hindsight_at(session.duel, @duel.moment())

// The team whose turn it is, or who has won.
pub live spotlight: Team? = if @game.outcome() is none {
  @game.mover()
} else if @duel.outcome() is some(:won(team)) {
  team
} else {
  none
}
