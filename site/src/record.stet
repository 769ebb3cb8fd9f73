// A game as it's saved. Only the steps are kept, and they're played through the rules again on
// loading, so a damaged record can't make an illegal game.
import json { Json }
import ./game { Game, knot_after, opening_of }
import ./knot { Step }
import ./opening { KnotNumber, knot_count }
import ./opponent { Level }
import ./score { Team }

// With no opponent, two people share the screen.
pub data Setup { knot: KnotNumber, opponent: Level? = none, your_team: Team = :orange }
pub data Record { setup: Setup, steps: List<Step> = [] }
pub Setup is Json
pub Record is Json

// The level at which the page plays this team, or none if a person plays it.
pub fn Setup.level_of(self, team: Team) -> Level? {
  // The page never plays your team, and plays the other at the level that you chose.
  claim if team == @your_team { result is none }
  claim if team == @your_team.rival { result == @opponent }

  if team == @your_team { none } else { @opponent }
}

pub fn Setup.is_yours(self, team: Team) -> Bool {
  // The page only says "you" of the team that it's playing against.
  claim result == (@level_of(team.rival) is not none)

  @opponent is not none and team == @your_team
}

pub fn Setup.name_of(self, team: Team) -> Text {
  if @is_yours(team) { "You" } else { @level_of(team)?.title else team.title }
}

pub fn Setup.with_next_knot(self) -> Setup {
  // The knots come round in order, and the players stay as they were.
  claim result.knot == if @knot == 100 { 1 } else { @knot + 1 }
  claim result.opponent == @opponent and result.your_team == @your_team

  Setup { ..self, knot: @knot % knot_count + 1 }
}

pub fn Record.new(setup: Setup, game: Game) -> Record {
  Record { setup, steps: game.turns.map(turn => turn.step) }
}

// Chooses between a tab's own game, if it has one, and the last that any tab saved.
pub fn to_resume(own: Record?, latest: Record) -> Record {
  claim if own is some(kept) { carries_on(result, kept) }
  claim result == latest or (result == own and not carries_on(latest, result))

  kept = own else return latest
  if latest.setup == kept.setup and latest.steps.starts_with(kept.steps) { latest } else { kept }
}

// Whether the later record has the earlier one's knot, its players and every one of its steps.
spec fn carries_on(later: Record, earlier: Record) -> Bool {
  later.setup == earlier.setup and every at, step in earlier.steps { later.steps.get(at) == step }
}

pub fn Record.replay(self) -> Game {
  claim terminates
  claim opening_of(result) == opening.tie(@setup.knot)

  // The steps are taken in order, and only an illegal one stops them.
  claim follows(result, @steps)
  claim if @steps.get(result.turns.size) is some(skipped) { not result.allows(skipped) }

  var game = Game(opening.tie(@setup.knot))
  for at, step in @steps {
    invariant game.turns.size == at and follows(game, @steps)

    if not game.allows(step) { break }
    game.play(step)
  }

  game
}

// Whether the game's steps are the first of these.
spec fn follows(game: Game, steps: [Step]) -> Bool {
  game.turns.size <= steps.size
    and every at in 0..game.turns.size { game.turns[at].step == steps[at] }
}

pub proof fn a_record_reads_back(record: Record) {
  claim json.try_decode<Record>(json.encode(record)) == record
}

pub proof fn a_record_replays_its_game(setup: Setup, game: Game) {
  require opening_of(game) == opening.tie(setup.knot)
  claim Record(setup, game).replay() == game

  replayed = Record(setup, game).replay()
  same_steps_tie_the_same_knots(game, replayed, replayed.turns.size)
}

proof fn same_steps_tie_the_same_knots(a: Game, b: Game, turn_count: Int) {
  require 0 <= turn_count <= min(a.turns.size, b.turns.size) and opening_of(a) == opening_of(b)
  require every at in 0..turn_count { a.turns[at].step == b.turns[at].step }
  claim every at in 0..turn_count { a.turns[at] == b.turns[at] }
  claim knot_after(a, turn_count) == knot_after(b, turn_count)

  if turn_count > 0 { same_steps_tie_the_same_knots(a, b, turn_count - 1) }
}
