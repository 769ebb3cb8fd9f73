// What has been played on one knot. That's a first leg, and in a match a second one after it.
import ./game { Game, opening_of }
import ./knot { Step }
import ./score { Team }

// A single game counts as a first leg.
pub type Leg = first | second

// The team that this team's player began with. The players swap for the second leg.
pub fn Leg.first_team(self, team: Team) -> Team {
  if self == :first { team } else { team.rival }
}

pub type Legs { pub readonly first: Game, pub readonly second: Game? = none }
  // Both legs began from the same knot, and the first was played to its end.
  claim if @second is some(second) {
    opening_of(second) == opening_of(@first) and @first.outcome() is not none
  }

pub fn Legs.new(first: Game, second: Game? = none) -> Legs {
  proved require if second is some(begun) {
    opening_of(begun) == opening_of(first) and first.outcome() is not none
  }

  Legs { first, second }
}

// Which leg is on the floor.
pub fn Legs.current(self) -> Leg {
  if @second is none { :first } else { :second }
}

// The game that's on the floor.
pub fn Legs.game(self) -> read Game { @second else @first }

// Whether they have the same leg on the floor, and any leg before it is the same too.
pub spec fn are_in_same_leg(a: Legs, b: Legs) -> Bool {
  if a.second is none { b.second is none } else { b.second is not none and a.first == b.first }
}

pub fn Legs.play(edit self, step: Step) {
  proved require @game().allows(step)

  if edit @second is some(second) { second.play(step) } else { @first.play(step) }
}

// Goes back to just before that turn of the leg that's on the floor.
pub fn Legs.take_back(edit self, turn: Size) {
  if @second is some(second) {
    @second = second.rewound(turn)
  } else {
    @first = @first.rewound(turn)
  }
}

pub fn Legs.start_second(edit self) {
  proved require @first.outcome() is not none

  @second = @first.rewound(0)
}

// How far play has come. Each turn is one moment on, and so is the start of a second leg.
pub fn Legs.moment(self) -> Size {
  if @second is some(second) {
    @first.turns.size + 1 + second.turns.size
  } else {
    @first.turns.size
  }
}

// The legs as they stood at that moment.
pub fn Legs.rewound(self, moment: Size) -> Legs {
  claim result.moment() == min(moment, @moment())
  claim if @second is some(second) and moment > @first.turns.size {
    result.first == @first and result.second == second.rewound(moment - @first.turns.size - 1)
  } else {
    result.first == @first.rewound(moment) and result.second is none
  }

  if @second is some(second) and moment > @first.turns.size {
    Legs { first: @first, second: second.rewound(moment - @first.turns.size - 1) }
  } else {
    Legs { first: @first.rewound(moment) }
  }
}

// All that has been played of the leg that this moment falls in.
pub fn Legs.whole_leg_at(self, moment: Size) -> read Game {
  if moment <= @first.turns.size { @first } else { @game() }
}
