// Ties the knot that a game starts from. Everyone begins in an open circle and shuffles about by
// legal steps, so the knot keeps the rules however the shuffle goes.
import random
import ./floor { Coordinate, Dot, distance_squared, dot_at, dots_per_side }
import ./knot { Knot, Pair, Person, Step, is_in_pair, next, party_size }
import ./score { Crossing, crossings, score_of }

pub const knot_count = 100

pub type KnotNumber = Int where 1 <= it <= knot_count, "Choose a knot from 1 to 100."

// The last step is worth about one crossing, so Orange, who takes it, starts one behind.
const blue_snarls = 3
const orange_snarls = 4
const shared_crossings = 5

const most_shuffles = 100
const tries_per_shuffle = 5000

pub const open_circle = Knot.at([
  Dot { x: 3, y: 1 }, Dot { x: 5, y: 1 }, Dot { x: 6, y: 2 }, Dot { x: 7, y: 3 },
  Dot { x: 7, y: 5 }, Dot { x: 6, y: 6 }, Dot { x: 5, y: 7 }, Dot { x: 3, y: 7 },
  Dot { x: 2, y: 6 }, Dot { x: 1, y: 5 }, Dot { x: 1, y: 3 }, Dot { x: 2, y: 2 },
]) else panic("the open circle breaks a rule")

// The same number always ties the same knot, so that friends can play the same one.
pub fn tie(number: KnotNumber) -> Knot {
  var rng = random.new(number)
  var knot = open_circle
  for _ in 0..most_shuffles {
    knot = shuffle(edit rng)
    if count_flaws(knot) == 0 { break }
  }

  knot
}

fn shuffle(edit rng: random.Rng) -> Knot {
  var knot = open_circle, flaws = count_flaws(open_circle)
  for _ in 0..tries_per_shuffle {
    if flaws == 0 { break }
    step = random_step(knot, edit rng) else continue
    tried = knot.after(step)
    tried_flaws = count_flaws(tried)

    // Now and then a worse knot is kept, which gets the shuffle out of a dead end.
    slack = if rng.below(12) == 0 { 1 } else { 0 }
    if tried_flaws - slack <= flaws { (knot, flaws) = (tried, tried_flaws) }
  }

  knot
}

fn random_step(knot: Knot, edit rng: random.Rng) -> Step? {
  person = rng.below(party_size)
  home = knot.places[person]
  step = Step { person, to: try dot_at(home.x + rng.below(5) - 2, home.y + rng.below(5) - 2) }
  if knot.allows(step) { step } else { none }
}

// How far the knot is from one that's fair and easy to read.
fn count_flaws(knot: Knot) -> Int {
  score = score_of(knot)
  var flaws = (score.all_blue - blue_snarls).abs()
    + (score.all_orange - orange_snarls).abs()
    + (score.shared - shared_crossings).abs()
  for person in 0..party_size {
    for other in 0..party_size {
      if are_crowded(knot, person, other) { flaws += 1 }
      if is_brushed(knot, person, other) { flaws += 1 }
    }
  }

  flaws
    + count_bunched(knot)
    + lopsidedness(knot.places.map(dot => dot.x))
    + lopsidedness(knot.places.map(dot => dot.y))
}

// Two crossings are hard to tell apart if they're within a third of a dot of each other.
fn count_bunched(knot: Knot) -> Size {
  spots = crossings(knot).map(crossing => in_hundredths(knot, crossing))
  var bunched = 0
  for at, (x, y) in spots {
    bunched += spots[..at].count(other => (other.0 - x).pow(2) + (other.1 - y).pow(2) < 33 * 33)
  }

  bunched
}

type Hundredths = Int where 0 <= it < 100 * dots_per_side

// Where the crossing is, in hundredths of a dot.
fn in_hundredths(knot: Knot, crossing: Crossing) -> (Hundredths, Hundredths) {
  proved require knot.arms(crossing.first).crosses(knot.arms(crossing.second))

  (arms, other) = (knot.arms(crossing.first), knot.arms(crossing.second))
  (before, beyond) = (other.side(arms.from).abs(), other.side(arms.to).abs())
  (
    100 * (arms.from.x * beyond + arms.to.x * before) / (before + beyond),
    100 * (arms.from.y * beyond + arms.to.y * before) / (before + beyond),
  )
}

// The knot should spread across the floor, with at most one row to spare, and sit in its middle.
fn lopsidedness(rows: [Coordinate]) -> Int {
  spread = (rows.max() else 0) - (rows.min() else 0)
  off_center = rows.sum(row => row - dots_per_side / 2).abs()
  max(dots_per_side - 2 - spread, 0) + off_center / 5
}

// Partners need more room than others do, for their joined hands.
fn are_crowded(knot: Knot, person: Person, other: Person) -> Bool {
  apart = distance_squared(knot.places[person], knot.places[other])
  if other == next(person) { apart < 5 } else { other < person and apart < 2 }
}

// Whether another pair's arms pass within a third of a dot, and so go behind this person's head.
fn is_brushed(knot: Knot, person: Person, pair: Pair) -> Bool {
  (arms, dot) = (knot.arms(pair), knot.places[person])
  not is_in_pair(person, pair)
    and arms.boxes_in(dot)
    and 9 * arms.side(dot) * arms.side(dot) < distance_squared(arms.from, arms.to)
}
