// The knot: a circle of people who hold hands, and the steps that they may take.
//
// Pair 0 is the joined arms of person 0 and person 1, and so on round the circle. Who holds whose
// hand isn't stored anywhere, so no step can make a hand let go.
import json { Json }
import ./floor { Dot, Segment, distance_squared }

// The number of people, and so of pairs too.
pub const party_size = 12

// An arm is two and a half dots long. A step is at most one arm, and a pair spans at most two.
pub const longest_step_squared = 6
pub const longest_pair_squared = 25

pub type Person = Int where 0 <= it < party_size
pub type Pair = Int where 0 <= it < party_size
pub type Places = [Dot; party_size]

pub data Step { person: Person, to: Dot }
pub Step is Json

pub type Refusal =
  | standing_still
  | too_far
  | taken(occupant: Person)
  | overstretched(pair: Pair)
  | on_arms(person: Person, pair: Pair)

pub fn next(person: Person) -> Person {
  claim result == (person + 1) % party_size

  if person == party_size - 1 { 0 } else { person + 1 }
}

pub fn previous(person: Person) -> Person {
  claim next(result) == person

  if person == 0 { party_size - 1 } else { person - 1 }
}

pub fn is_in_pair(person: Person, pair: Pair) -> Bool { person == pair or person == next(pair) }

fn span(places: Places, pair: Pair) -> Segment {
  Segment { from: places[pair], to: places[next(pair)] }
}

// The rules in whole arm lengths: a distance of at most 2.5 is one whose square is at most 25 / 4.
pub spec fn is_within_arms(a: Dot, b: Dot, arms: Int) -> Bool {
  4 * ((a.x - b.x) * (a.x - b.x) + (a.y - b.y) * (a.y - b.y)) <= 25 * arms * arms
}

pub spec fn all_can_reach(places: Places) -> Bool {
  every pair in 0..party_size { is_within_arms(places[pair], places[next(pair)], 2) }
}

pub spec fn all_stand_clear(places: Places) -> Bool {
  every person in 0..party_size {
    every pair in 0..party_size { not is_on_arms(places, person, pair) }
  }
}

pub type Knot { pub readonly places: Places }
  claim all_can_reach(@places)
  claim all_stand_clear(@places)

// Returns none if standing there would break a rule.
pub fn Knot.at(places: Places) -> Knot? {
  claim (result is not none) == (all_can_reach(places) and all_stand_clear(places))
  claim if result is some(knot) { knot.places == places }

  for person in 0..party_size {
    if find_fault(places, person) is not none { return none }
  }

  Knot { places }
}

pub fn Knot.arms(self, pair: Pair) -> Segment { span(@places, pair) }

pub fn Knot.person_at(self, dot: Dot) -> Person? { Person.of(try @places.find(dot)) }

// Says why a step can't be taken, or returns none if it can.
pub fn Knot.refusal(self, step: Step) -> Refusal? {
  spec from = @places[step.person]
  spec after = moved(@places, step)
  claim (result is none)
    == (step.to != from
      and is_within_arms(from, step.to, 1)
      and all_can_reach(after)
      and all_stand_clear(after))

  // The reason that the player is given is true.
  claim if result is some(reason) {
    match reason {
      :standing_still => step.to == from
      :too_far => not is_within_arms(from, step.to, 1)
      :taken(occupant) => occupant != step.person and @places[occupant] == step.to
      :overstretched(pair) => not is_within_arms(after[pair], after[next(pair)], 2)
      :on_arms(person, pair) => is_on_arms(after, person, pair)
    }
  }

  home = @places[step.person]
  if step.to == home { return :standing_still }
  if distance_squared(home, step.to) > longest_step_squared { return :too_far }
  find_fault(moved(@places, step), step.person)
}

pub fn Knot.allows(self, step: Step) -> Bool { @refusal(step) is none }

pub fn Knot.after(self, step: Step) -> Knot {
  require @allows(step)
  claim every person in 0..party_size {
    result.places[person] == if person == step.person { step.to } else { @places[person] }
  }

  Knot { places: moved(@places, step) }
}

fn moved(places: Places, step: Step) -> Places {
  var changed = places
  changed[step.person] = step.to
  changed
}

spec fn is_well_placed(places: Places, person: Person) -> Bool {
  not is_overstretched(places, previous(person))
    and not is_overstretched(places, person)
    and every other in 0..party_size {
      not is_on_arms(places, person, other)
        and not is_on_arms(places, other, previous(person))
        and not is_on_arms(places, other, person)
    }
}

// Finds a broken rule that involves this person or either of their pairs.
fn find_fault(places: Places, person: Person) -> Refusal? {
  claim (result is none) == is_well_placed(places, person)

  (left, right) = (previous(person), person)
  if is_overstretched(places, left) { return :overstretched(left) }
  if is_overstretched(places, right) { return :overstretched(right) }
  for other in 0..party_size {
    if other != person and places[other] == places[person] { return :taken(other) }
  }

  for other in 0..party_size {
    if is_on_arms(places, person, other) { return :on_arms(person, other) }
    if is_on_arms(places, other, left) { return :on_arms(other, left) }
    if is_on_arms(places, other, right) { return :on_arms(other, right) }
  }

  none
}

fn is_overstretched(places: Places, pair: Pair) -> Bool {
  distance_squared(places[pair], places[next(pair)]) > longest_pair_squared
}

fn is_on_arms(places: Places, person: Person, pair: Pair) -> Bool {
  not is_in_pair(person, pair) and span(places, pair).touches(places[person])
}

pub proof fn no_dot_is_shared(knot: Knot, a: Person, b: Person) {
  claim a == b or knot.places[a] != knot.places[b]
}

// In every knot, each person has one pair of arms that ends at them and one that starts there.
pub proof fn hands_never_let_go(knot: Knot, person: Person) {
  claim knot.arms(previous(person)).to == knot.places[person]
  claim knot.arms(person).from == knot.places[person]
}

// This spells out who is in a pair, so that it doesn't depend on the helpers that refuse a step.
pub proof fn nobody_is_on_another_pairs_arms(knot: Knot, person: Person, first: Person) {
  spec second = (first + 1) % 12
  spec arms = Segment { from: knot.places[first], to: knot.places[second] }
  claim arms.touches(knot.places[person]) == (person == first or person == second)
}

// Nothing counts as being on a pair's arms unless it's exactly on them.
pub proof fn a_near_miss_is_allowed(places: Places, person: Person, first: Person) {
  spec arms = Segment { from: places[first], to: places[(first + 1) % 12] }
  claim if is_on_arms(places, person, first) { arms.touches(places[person]) }
}
