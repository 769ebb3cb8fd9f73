// A game together with who is playing it. This is all that a reload has to bring back.

// This covers all that this file imports too, which is the rules, the openings and the search.
must not panic

import json
import ./game { Game, Turn, opening_of, team_on_turn }
import ./knot { Step }
import ./opening
import ./record { Record, Setup, a_record_reads_back, a_record_replays_its_game }

pub type Duel { pub readonly setup: Setup, pub readonly game: Game }
  // The game began from the knot whose number will be saved with it.
  claim opening_of(@game) == opening.tie(@setup.knot)

pub fn Duel.new(setup: Setup) -> Duel {
  claim result.setup == setup and result.game.turns.is_empty()

  Duel { setup, game: Game(opening.tie(setup.knot)) }
}

pub fn Duel.resumed(record: Record) -> Duel { Duel { setup: record.setup, game: record.replay() } }

pub fn Duel.record(self) -> Record { Record(@setup, @game) }

pub proof fn a_saved_duel_comes_back(duel: Duel) {
  claim json.try_decode<Record>(json.encode(duel.record())) is some(loaded)
    and Duel.resumed(loaded) == duel

  // The text gives back the record, and the record gives back the game.
  a_record_reads_back(duel.record())
  a_record_replays_its_game(duel.setup, duel.game)
}

pub type Chooser = player | page

// Takes the step if it's legal, and it's the turn of whoever chose it.
pub fn Duel.offer(edit self, step: Step, chooser: Chooser) {
  spec is_their_turn = is_players(old @setup, old @game.turns.size) == (chooser == :player)
  claim @setup == old @setup
  claim if is_their_turn and old @game.allows(step) {
    @game.turns == old @game.turns + [Turn { before: old @game.knot, step }]
  } else {
    @game == old @game
  }

  due: Chooser = if @setup.level_of(@game.mover()) is none { :player } else { :page }
  if chooser == due and @game.allows(step) { @game.play(step) }
}

// The latest turn that a person took, and not the page.
pub fn Duel.last_players_turn(self) -> Size? {
  claim if result is some(turn) { turn < @game.turns.size and is_players(@setup, turn) }
  claim every turn in 0..@game.turns.size {
    if is_players(@setup, turn) { result is some(latest) and turn <= latest }
  }

  for turn in reverse 0..@game.turns.size {
    if @setup.level_of(team_on_turn(turn)) is none { return turn }
  }

  none
}

spec fn is_players(setup: Setup, turn: Size) -> Bool {
  setup.opponent is none or team_on_turn(turn) == setup.your_team
}

// Takes back a person's last step, and the page's answer to it.
pub fn Duel.undo(edit self) {
  claim @setup == old @setup
  claim if old @last_players_turn() is some(turn) {
    @game == (old @game).rewound(turn)
  } else {
    @game == old @game
  }

  // Nobody loses more than one step of their own.
  claim @game.turns.size >= old @game.turns.size - 2

  // The page never has two turns running.
  spec played = @game.turns.size
  prove played < 2 or is_players(@setup, played - 1) or is_players(@setup, played - 2)

  if @last_players_turn() is some(turn) { @game = @game.rewound(turn) }
}
