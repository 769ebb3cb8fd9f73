// A game as it's saved. Only the steps are kept, and they're played through the rules again on
// loading, so a damaged record can't make an illegal game.
import json { Json }
import ./game { Game }
import ./knot { Step }
import ./opening { KnotNumber, knot_count }
import ./opponent { Level }
import ./score { Team }

// With no opponent, two people share the screen.
pub data Setup { knot: KnotNumber, opponent: Level? = none, your_team: Team = :orange }
pub data Record { setup: Setup, steps: List<Step> = [] }
pub Setup is Json
pub Record is Json

// The level at which the page plays this team, or none if a person plays it.
pub fn Setup.level_of(self, team: Team) -> Level? {
  // The page never plays your team, and plays the other at the level that you chose.
  claim if team == @your_team { result is none }
  claim if team == @your_team.rival { result == @opponent }

  if team == @your_team { none } else { @opponent }
}

pub fn Setup.is_yours(self, team: Team) -> Bool { @opponent is not none and team == @your_team }

pub fn Setup.name_of(self, team: Team) -> Text {
  if @is_yours(team) { "You" } else { @level_of(team)?.title else team.title }
}

pub fn Setup.with_next_knot(self) -> Setup {
  // The knots come round in order, and the players stay as they were.
  claim result.knot == if @knot == 100 { 1 } else { @knot + 1 }
  claim result.opponent == @opponent and result.your_team == @your_team

  Setup { ..self, knot: @knot % knot_count + 1 }
}

pub fn Record.new(setup: Setup, game: Game) -> Record {
  Record { setup, steps: game.turns.map(turn => turn.step) }
}

pub fn Record.replay(self) -> Game {
  var game = Game(opening.tie(@setup.knot))
  for step in @steps {
    if not game.allows(step) { break }
    game.play(step)
  }

  game
}
