// What the page shows. That's the session's game, or an earlier state of it while someone looks
// back.
import ./looking_back { hindsight_at }
import ./score { Team }
import ./session
import ./stage { Stage }

pub live duel = if session.looking_back_to is some(moment) {
  session.duel.rewound(moment)
} else {
  session.duel
}

pub live game = @duel.game()
pub live hindsight = hindsight_at(session.duel, @duel.moment())

pub live stage: Stage = match session.stop {
  none => :playing
  some(stop) if @duel.moment() < session.duel.moment() => :looking_back(stop)
  some(stop) => :stopped(stop)
}

// The team whose turn it is, or who has won.
pub live spotlight: Team? = if @game.outcome() is none {
  @game.mover()
} else if @duel.outcome() is some(:won(team)) {
  team
} else {
  none
}
