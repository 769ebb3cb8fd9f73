// The stages that the page goes through. Its words, its floor and its buttons all go by these.
import ./duel { Duel }
import ./game { Outcome }

// Where play has stopped. There's no outcome yet between a match's legs.
pub type Stop = between_legs | ending(Outcome)

// Looking back begins from a stop, whose buttons and banner stay meanwhile.
pub type Stage = playing | stopped(Stop) | looking_back(Stop)

// This is none while play goes on.
pub fn stop_of(duel: Duel) -> Stop? {
  if duel.game().outcome() is none { return none }
  if duel.outcome() is some(outcome) { :ending(outcome) } else { :between_legs }
}

pub fn Stage.stop(self) -> Stop? {
  match self {
    :playing => none
    :stopped(stop) | :looking_back(stop) => stop
  }
}
