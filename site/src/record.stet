// A game or a match as it's saved. Only the steps are kept, and they're played through the rules
// again on loading, so a damaged record can't make an illegal game.
import json { Json }
import ./book { News }
import ./game { Game, knot_after, opening_of }
import ./knot { Knot, Step }
import ./opening { KnotNumber, knot_count }
import ./opponent { Level }
import ./score { Team }

// With no opponent, two people share the screen. In a match, the teams here are the first leg's.
pub data Setup {
  knot: KnotNumber,
  opponent: Level? = none,
  your_team: Team = :orange,
  is_match: Bool = false,
}

// Each game that's started draws one of these, since two games can be alike in every other way.
pub type GameId = Int

// In a match, `steps` are the first leg's, and `second_leg` is none until that has begun.
pub data Record {
  setup: Setup,
  steps: List<Step> = [],
  second_leg: List<Step>? = none,
  had_help: Bool = false,
  news: News = :nothing,
  // Older saves have none, and so can't be known to be the same game as any other.
  id: GameId? = none,
}

pub Setup is Json
pub Record is Json

// The level at which the page plays this team, or none if a person plays it.
pub fn Setup.level_of(self, team: Team) -> Level? {
  // The page never plays your team, and plays the other at the level that you chose.
  claim if team == @your_team { result is none }
  claim if team == @your_team.rival { result == @opponent }

  if team == @your_team { none } else { @opponent }
}

pub fn Setup.is_yours(self, team: Team) -> Bool {
  // The page only says "you" of the team that it's playing against.
  claim result == (@level_of(team.rival) is not none)

  @opponent is not none and team == @your_team
}

pub fn Setup.name_of(self, team: Team) -> Text {
  if @is_yours(team) { return "You" }
  if @level_of(team) is some(level) { return level.title }
  if not @is_match { team.title } else if team == :blue { "Player 1" } else { "Player 2" }
}

pub fn Setup.with_next_knot(self) -> Setup {
  // The knots come round in order, and the players and the kind of game stay as they were.
  claim result.knot == if @knot == 100 { 1 } else { @knot + 1 }
  claim result.opponent == @opponent and result.your_team == @your_team
  claim result.is_match == @is_match

  Setup { ..self, knot: @knot % knot_count + 1 }
}

pub fn steps_in(game: Game) -> List<Step> { game.turns.map(turn => turn.step) }

// Chooses between a tab's own game, if it has one, and the last that any tab saved.
pub fn to_resume(own: Record?, latest: Record) -> Record {
  claim if own is some(kept) { carries_on(result, kept) }
  claim if own is some(kept) and not (is_same_game(latest, kept) and carries_on(latest, kept)) {
    result == kept
  } else {
    result.id == latest.id
      and result.setup == latest.setup
      and result.steps == latest.steps
      and result.second_leg == latest.second_leg
      and result.had_help == (latest.had_help or own?.had_help == true)
  }

  // A tab never gets another game, or anything from one, however alike the two are.
  claim if own is some(kept) {
    result.id == kept.id and (result == kept or is_same_game(latest, kept))
  }

  // Help is never forgotten, whatever another tab has saved.
  claim if own?.had_help == true { result.had_help }

  kept = own else return latest
  if not latest.continues(kept) { return kept }

  // If the other tab has added nothing, a finished match keeps its own news.
  furthest = if kept.continues(latest) { kept } else { latest }
  Record { ..furthest, had_help: latest.had_help or kept.had_help }
}

fn Record.continues(self, earlier: Record) -> Bool {
  if @id is none or @id != earlier.id or @setup != earlier.setup { return false }
  begun = earlier.second_leg else return @steps.starts_with(earlier.steps)
  @steps == earlier.steps and @second_leg is some(steps) and steps.starts_with(begun)
}

spec fn is_same_game(a: Record, b: Record) -> Bool { a.id is some(id) and b.id == id }

// Whether the later record has the earlier one's knot, its players, its legs and every one of its
// steps. A first leg can't grow once the second has begun.
spec fn carries_on(later: Record, earlier: Record) -> Bool {
  later.setup == earlier.setup
    and has_all(later.steps, earlier.steps)
    and if earlier.second_leg is some(begun) {
      later.steps == earlier.steps and later.second_leg is some(steps) and has_all(steps, begun)
    }
}

spec fn has_all(later: [Step], earlier: [Step]) -> Bool {
  every at, step in earlier { later.get(at) == step }
}

pub fn replay(start: Knot, steps: [Step]) -> Game {
  claim terminates
  claim opening_of(result) == start

  // The steps are taken in order, and only an illegal one stops them.
  claim follows(result, steps)
  claim if steps.get(result.turns.size) is some(skipped) { not result.allows(skipped) }

  var game = Game(start)
  for at, step in steps {
    invariant game.turns.size == at and follows(game, steps)

    if not game.allows(step) { break }
    game.play(step)
  }

  game
}

// Whether the game's steps are the first of these.
spec fn follows(game: Game, steps: [Step]) -> Bool {
  game.turns.size <= steps.size
    and every at in 0..game.turns.size { game.turns[at].step == steps[at] }
}

pub proof fn a_record_reads_back(record: Record) {
  claim json.try_decode<Record>(json.encode(record)) == record
}

pub proof fn its_steps_replay_a_game(game: Game) {
  claim replay(opening_of(game), steps_in(game)) == game

  replayed = replay(opening_of(game), steps_in(game))
  same_steps_tie_the_same_knots(game, replayed, replayed.turns.size)
}

proof fn same_steps_tie_the_same_knots(a: Game, b: Game, turn_count: Int) {
  require 0 <= turn_count <= min(a.turns.size, b.turns.size) and opening_of(a) == opening_of(b)
  require every at in 0..turn_count { a.turns[at].step == b.turns[at].step }
  claim every at in 0..turn_count { a.turns[at] == b.turns[at] }
  claim knot_after(a, turn_count) == knot_after(b, turn_count)

  if turn_count > 0 { same_steps_tie_the_same_knots(a, b, turn_count - 1) }
}
