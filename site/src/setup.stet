// What's chosen before play begins: the knot, the players, and whether it's a match.
import json { Json }
import ./opening { KnotNumber, knot_count }
import ./opponent { Level }
import ./score { Team }

// With no opponent, two people share the screen. In a match, the teams here are the first leg's.
pub data Setup {
  knot: KnotNumber,
  opponent: Level? = none,
  your_team: Team = :orange,
  is_match: Bool = false,
}

pub Setup is Json

// The level at which the page plays this team, or none if a person plays it.
pub fn Setup.level_of(self, team: Team) -> Level? {
  // The page never plays your team, and plays the other at the level that you chose.
  claim if team == @your_team { result is none }
  claim if team == @your_team.rival { result == @opponent }

  if team == @your_team { none } else { @opponent }
}

pub fn Setup.is_yours(self, team: Team) -> Bool {
  // The page only says "you" of the team that it's playing against.
  claim result == (@level_of(team.rival) is not none)

  @opponent is not none and team == @your_team
}

pub fn Setup.name_of(self, team: Team) -> Text {
  if @is_yours(team) { return "You" }
  if @level_of(team) is some(level) { return level.title }
  if not @is_match { team.title } else if team == :blue { "Player 1" } else { "Player 2" }
}

pub fn Setup.with_next_knot(self) -> Setup {
  // The knots come round in order, and the players and the kind of game stay as they were.
  claim result.knot == if @knot == 100 { 1 } else { @knot + 1 }
  claim result.opponent == @opponent and result.your_team == @your_team
  claim result.is_match == @is_match

  Setup { ..self, knot: @knot % knot_count + 1 }
}
