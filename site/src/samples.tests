// Knots that are simple enough to work out on squared paper, and whole games and matches.
import ./duel { Duel }
import ./floor { Coordinate, Dot }
import ./game { Game }
import ./knot { Knot, Person, Step, party_size }
import ./opening
import ./opponent { Level, choose }
import ./record { Record, record_of }
import ./setup { Setup }

pub fn step(person: Person, x: Coordinate, y: Coordinate) -> Step {
  Step { person, to: Dot { x, y } }
}

pub fn knot_of(dots: [(Coordinate, Coordinate)]) -> Knot {
  var places = [Dot { x: 0, y: 0 }; party_size]
  for person, (x, y) in dots { places[person] = Dot { x, y } }
  Knot.at(places) else panic("the sample breaks a rule")
}

//  0 . 1 . 2 . 3
//  .           .
// 11           4
//  .           .
// 10           5
//  .           .
//  9 . 8 . 7 . 6
pub fn square() -> Knot {
  knot_of([
    (1, 1), (3, 1), (5, 1), (7, 1), (7, 3), (7, 5), (7, 7), (5, 7), (3, 7), (1, 7), (1, 5), (1, 3),
  ])
}

// Along the top, blue pairs 0 and 2 cross. Down the right, blue pairs 4 and 6 cross, and along the
// bottom, orange pairs 7 and 9. Orange pair 11 also crosses orange pair 1 and blue pair 2.
pub fn twisted() -> Knot {
  knot_of([
    (4, 0), (5, 2), (3, 2), (6, 0), (8, 2), (6, 5), (8, 5), (5, 4), (3, 7), (5, 7), (2, 4), (4, 3),
  ])
}

pub fn play_out(number: opening.KnotNumber, blue: Level, orange: Level) -> Game {
  var game = Game(opening.tie(number))
  while choose(game, if game.mover() == :blue { blue } else { orange }) is some(step) {
    game.play(step)
  }

  game
}

// Samples are never told apart by their ids, so they all have this one.
pub const sample_id = 1

// Plays to the end of the game or the leg. People take the steps that a hint would give them.
pub fn finish_leg(edit duel: Duel) {
  loop {
    level = duel.level_of(duel.game().mover())
    chosen = choose(duel.game(), level else :crafty) else return
    duel.offer(chosen, if level is none { :player } else { :page })
  }
}

pub fn played_game(setup: Setup) -> Duel {
  var duel = Duel(setup, sample_id)
  finish_leg(edit duel)
  duel
}

pub fn played_match(setup: Setup) -> Duel {
  var duel = Duel(Setup { ..setup, is_match: true }, sample_id)
  finish_leg(edit duel)
  duel.start_second_leg()
  finish_leg(edit duel)
  duel
}

// Most tests of matches use this one. You are Orange and then Blue, and by hints you win by 11 to
// 12, after legs of 7 to 5 and 6 to 5.
pub const against_playful = Setup { knot: 1, opponent: :playful, is_match: true }

// The moments of a match, as Look back counts them. Each turn is one, and so is changing legs.
pub const first_leg_end = 20
pub const second_leg_start = first_leg_end + 1
pub const match_end = second_leg_start + 20

// If you begin as Orange, you take the first leg's last step, and the page takes the second's.
pub const your_last_turn_as_orange = first_leg_end - 1
pub const your_last_turn = match_end - 2
pub const your_last_turn_but_one = your_last_turn - 2

// A match's save at that moment. Your steps were those that hints would give, but taken by hand.
pub fn match_at(moment: Size, setup: Setup = against_playful) -> Record {
  record_of(played_match(setup).rewound(moment))
}

// A match's save on your last turn, with help on record.
pub fn nearly_over(setup: Setup = against_playful) -> Record {
  Record { ..match_at(your_last_turn, setup: setup), had_help: true }
}

// On knot 1, these leave Blue with 6 crossings and Orange with 7.
pub fn nineteen_steps() -> List<Step> {
  [
    step(1, 5, 1), step(4, 5, 3), step(5, 7, 2), step(1, 6, 2), step(4, 6, 3), step(5, 8, 4),
    step(0, 5, 5), step(5, 6, 5), step(4, 8, 4), step(0, 3, 5), step(5, 8, 5), step(2, 7, 3),
    step(1, 5, 4), step(0, 1, 5), step(1, 3, 5), step(2, 6, 5), step(1, 2, 4), step(7, 3, 7),
    step(5, 8, 3),
  ]
}
