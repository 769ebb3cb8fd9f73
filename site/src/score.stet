// The teams, and how crossings count against them.
import json { Json }
import ./knot { Knot, Pair, Person, previous, party_size }

pub table Team | title: Str | rival: Team {
  blue         | "Blue"     | :orange
  orange       | "Orange"   | :blue
}

pub Team is Json

// The colors alternate round the circle, so everyone wears one sleeve of each.
pub fn team_of(pair: Pair) -> Team {
  if pair % 2 == 0 { :blue } else { :orange }
}

claim every team: Team { team.rival != team }
claim every person: Person { team_of(previous(person)) != team_of(person) }

pub data Crossing { first: Pair, second: Pair }

pub fn Crossing.involves(self, team: Team) -> Bool {
  team_of(@first) == team or team_of(@second) == team
}

pub fn crossings(knot: Knot) -> List<Crossing> {
  // Two pairs that cross are listed once, and nothing else is listed.
  claim every crossing: Crossing {
    result.count(listed => listed == crossing) == if is_real(knot, crossing) { 1 } else { 0 }
  }

  claim result.size <= 66

  var found = List<Crossing>()
  for first in 0..party_size {
    arms = knot.arms(first)
    for second in first + 1..party_size {
      invariant is_listed_up_to(found, knot, first, second)

      if arms.crosses(knot.arms(second)) { found.push(Crossing { first, second }) }
    }
  }

  found
}

spec fn is_real(knot: Knot, crossing: Crossing) -> Bool {
  crossing.first < crossing.second and knot.arms(crossing.first).crosses(knot.arms(crossing.second))
}

spec fn is_listed_up_to(found: [Crossing], knot: Knot, first: Int, second: Int) -> Bool {
  every crossing: Crossing {
    is_passed = crossing.first < first or (crossing.first == first and crossing.second < second)
    found.count(listed => listed == crossing)
      == if is_passed and is_real(knot, crossing) { 1 } else { 0 }
  }
}

// Twelve pairs can cross in only 66 ways.
pub type Count = Int where 0 <= it <= 66

// How many crossings there are of each kind.
pub data Score { all_blue: Count = 0, all_orange: Count = 0, shared: Count = 0 }

pub fn score_of(knot: Knot) -> Score {
  claim every team: Team {
    result.against(team) == crossings(knot).count(crossing => crossing.involves(team))
  }

  claim result.all_blue + result.all_orange + result.shared == crossings(knot).size
  claim result.all_blue == crossings(knot).count(crossing => not crossing.involves(:orange))
  claim result.all_orange == crossings(knot).count(crossing => not crossing.involves(:blue))

  var score = Score {}
  for crossing in crossings(knot) {
    match (team_of(crossing.first), team_of(crossing.second)) {
      (:blue, :blue) => score.all_blue += 1
      (:orange, :orange) => score.all_orange += 1
      else => score.shared += 1
    }
  }

  score
}

// The crossings in which both pairs wear this team's color.
pub fn Score.snarls(self, team: Team) -> Size {
  if team == :blue { @all_blue } else { @all_orange }
}

pub fn Score.against(self, team: Team) -> Int { @snarls(team) + @shared }

// How much cleaner the team is than its rival.
pub fn Score.lead(self, team: Team) -> Int { @against(team.rival) - @against(team) }

pub fn Score.cleaner(self) -> Team? {
  claim every team: Team { (result == team) == (@against(team) < @against(team.rival)) }

  if @lead(:blue) > 0 { :blue } else if @lead(:orange) > 0 { :orange } else { none }
}
