// A game or a match, together with who is playing it. This is all that a reload has to bring back.

// This covers all that this file imports too, which is the rules, the openings and the search.
must not panic

import ./book { News }
import ./game { Game, Outcome, Turn, count_against, opening_of, team_on_turn }
import ./knot { Knot, Step }
import ./legs { Leg, Legs, are_in_same_leg }
import ./opening
import ./opponent { Level }
import ./score { Team, score_of }
import ./setup { Setup }

// Each game that's started draws one of these, since two games can be alike in every other way.
pub type GameId = Int

// The methods here take and give the teams of the leg that's on the floor.
pub type Duel {
  pub readonly setup: Setup,
  // Tabs that have resumed one game have the same id.
  pub readonly id: GameId,
  pub readonly legs: Legs,
  // Whether a hint has been given or a step undone, in either leg, which costs a match its star.
  pub readonly had_help: Bool = false,
  // What the book made of this match, so that its ending says the same after a reload.
  pub readonly news: News = :nothing,
}
  // The game began from the knot whose number will be saved with it.
  claim opening_of(@legs.first) == opening.tie(@setup.knot)
  // Only a match has a second leg.
  claim @legs.second is none or @setup.is_match

pub fn Duel.new(setup: Setup, id: GameId) -> Duel {
  claim result.setup == setup and result.legs.first.turns.is_empty() and result.legs.second is none
  claim not result.had_help and result.id == id

  Duel { setup, id, legs: Legs(Game(opening.tie(setup.knot))) }
}

// A duel that's taken up where it was left.
pub fn Duel.restored(setup: Setup, id: GameId, legs: Legs, had_help: Bool, news: News) -> Duel {
  proved require opening_of(legs.first) == opening.tie(setup.knot)
  proved require legs.second is none or setup.is_match

  Duel { setup, id, legs, had_help, news }
}

pub fn Duel.leg(self) -> Leg { @legs.current() }
pub fn Duel.game(self) -> read Game { @legs.game() }
pub fn Duel.moment(self) -> Size { @legs.moment() }

// The game or the match as it stood at that moment.
pub fn Duel.rewound(self, moment: Size) -> Duel {
  claim result.setup == @setup and result.legs == @legs.rewound(moment)

  Duel { ..self, legs: @legs.rewound(moment) }
}

pub fn Duel.level_of(self, team: Team) -> Level? { @setup.level_of(@leg().first_team(team)) }
pub fn Duel.is_yours(self, team: Team) -> Bool { @setup.is_yours(@leg().first_team(team)) }
pub fn Duel.name_of(self, team: Team) -> Text { @setup.name_of(@leg().first_team(team)) }

// The crossings against this team's player in all, were this the knot on the floor.
pub fn Duel.total(self, team: Team, floor: Knot) -> Int {
  claim result == count_against(floor, team) + carried_over(self, team)

  on_floor = score_of(floor).against(team)
  if @leg() == :first { return on_floor }
  on_floor + score_of(@legs.first.knot).against(@leg().first_team(team))
}

// The final count of the other team in the first leg, which this team's player had then.
spec fn carried_over(duel: Duel, team: Team) -> Int {
  if duel.legs.second is not none { count_against(duel.legs.first.knot, team.rival) } else { 0 }
}

// How many fewer crossings this team's player has in all than their rival.
pub fn Duel.lead(self, team: Team) -> Int {
  @total(team.rival, @game().knot) - @total(team, @game().knot)
}

// This is none until the game is over, or both legs of a match are.
pub fn Duel.outcome(self) -> Outcome? {
  claim if not @setup.is_match { result == @game().outcome() }
  claim if @setup.is_match {
    (result is not none) == (@legs.second is some(second) and second.outcome() is not none)
  }

  claim result is none or every team: Team {
    (result == Outcome.won(team))
      == (count_against(@game().knot, team) + carried_over(self, team)
        < count_against(@game().knot, team.rival) + carried_over(self, team.rival))
  }

  if @game().outcome() is none or @is_between_legs() { return none }
  if @lead(:blue) > 0 { :won(:blue) } else if @lead(:orange) > 0 { :won(:orange) } else { :drawn }
}

pub fn Duel.is_between_legs(self) -> Bool {
  @setup.is_match and @leg() == :first and @game().outcome() is not none
}

pub fn Duel.start_second_leg(edit self) {
  claim @id == old @id and @setup == old @setup and @had_help == old @had_help
  claim if old @setup.is_match
      and old @legs.second is none
      and old @legs.first.outcome() is not none {
    @legs.first == old @legs.first
      and @legs.second is some(second)
      and second.turns.is_empty()
      and second.knot == opening_of(@legs.first)
      // Each player now has the team that the other had.
      and every team: Team {
        @level_of(team) == (old self).level_of(team.rival)
          and @name_of(team) == (old self).name_of(team.rival)
      }
  } else {
    self == old self
  }

  if @is_between_legs() { @legs.start_second() }
}

pub type Chooser = player | page

// Takes the step if it's legal, and it's the turn of whoever chose it.
pub fn Duel.offer(edit self, step: Step, chooser: Chooser) {
  spec is_their_turn = is_players(old self, old @game().turns.size) == (chooser == :player)
  claim @setup == old @setup and are_in_same_leg(@legs, old @legs) and @had_help == old @had_help
  claim @id == old @id
  claim if is_their_turn and old @game().allows(step) {
    @game().turns == old @game().turns + [Turn { before: old @game().knot, step }]
  } else {
    @game() == old @game()
  }

  due: Chooser = if @level_of(@game().mover()) is none { :player } else { :page }
  if chooser == due and @game().allows(step) { @legs.play(step) }
}

// The latest turn of this game or leg that a person took, and not the page.
pub fn Duel.last_players_turn(self) -> Size? {
  claim if result is some(turn) { turn < @game().turns.size and is_players(self, turn) }
  claim every turn in 0..@game().turns.size {
    if is_players(self, turn) { result is some(latest) and turn <= latest }
  }

  last_by_a_person(@setup, @leg(), @game().turns.size)
}

fn last_by_a_person(setup: Setup, leg: Leg, turn_count: Size) -> Size? {
  for turn in reverse 0..turn_count {
    if setup.level_of(leg.first_team(team_on_turn(turn))) is none { return turn }
  }

  none
}

// You have the team that you chose, and in a second leg the other.
spec fn is_players(duel: Duel, turn: Size) -> Bool {
  duel.setup.opponent is none
    or (team_on_turn(turn) == duel.setup.your_team) == (duel.legs.second is none)
}

// Whether it's unfinished and has a person's step in it, which starting another would lose.
pub fn Duel.is_under_way(self) -> Bool {
  spec has_step_here = any turn in 0..@game().turns.size { is_players(self, turn) }
  spec had_step_before = @legs.second is not none and any turn in 0..@legs.first.turns.size {
    @setup.opponent is none or team_on_turn(turn) == @setup.your_team
  }

  claim result == (@outcome() is none and (has_step_here or had_step_before))

  if @outcome() is not none { return false }
  @last_players_turn() is not none
    or last_by_a_person(@setup, :first, @legs.first.turns.size) is not none
}

// Takes back a person's last step, and the page's answer to it.
pub fn Duel.undo(edit self) {
  claim @id == old @id and @setup == old @setup and are_in_same_leg(@legs, old @legs)
  claim if old @last_players_turn() is some(turn) {
    @game() == (old @game()).rewound(turn)
  } else {
    @game() == old @game()
  }

  claim @had_help == (old @had_help or @game() != old @game())

  // Nobody loses more than one step of their own.
  claim @game().turns.size >= old @game().turns.size - 2

  // The page never has two turns running.
  spec played = @game().turns.size
  prove played < 2 or is_players(self, played - 1) or is_players(self, played - 2)

  if @last_players_turn() is some(turn) {
    @legs.take_back(turn)
    @had_help = true
    @news = :nothing
  }
}

pub fn Duel.note_hint(edit self) {
  claim self == Duel { ..old self, had_help: true }

  @had_help = true
}

pub fn Duel.note_news(edit self, news: News) {
  claim self == Duel { ..old self, news }

  @news = news
}
