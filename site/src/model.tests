// Plays the page against a plain model of the rules in README.md. The model shares no code with the
// page, and works in lengths and fractions where the page works in squares and signs.
import random
import test_tabs { BrowserTab, css }
import ./playing { game_after, standing, totals }

type Guest = Int where 0 <= it < 12
type Spot = (Int, Int)
type Floor = List<Spot>

table Arrow | x: Int | y: Int {
  left      | -1     | 0
  right     | 1      | 0
  up        | 0      | -1
  down      | 0      | 1
}

// The floor at the start and after each turn, and who was moved on each.
data Model { floors: List<Floor>, moved: List<Guest> = [] }

const knot_1: Floor = [
  (4, 5), (6, 1), (7, 5), (4, 1), (7, 2), (8, 4), (4, 3), (5, 7), (0, 7), (3, 4), (4, 8), (0, 5),
]

fn length(a: Spot, b: Spot) -> F64 { F64((a.0 - b.0).pow(2) + (a.1 - b.1).pow(2)).sqrt() }

fn is_sound(floor: Floor) -> Bool {
  for pair in 0..12 {
    (a, b) = (floor[pair], floor[(pair + 1) % 12])
    if length(a, b) > 5.0 { return false }
    on_arms = floor.count(spot => length(a, spot) + length(spot, b) - length(a, b) < 0.000001)
    if on_arms != 2 { return false }
  }

  true
}

fn cross(a: Spot, b: Spot, c: Spot, d: Spot) -> Bool {
  slant = F64((b.0 - a.0) * (d.1 - c.1) - (b.1 - a.1) * (d.0 - c.0))
  if slant == 0.0 { return false }
  along_first = F64((c.0 - a.0) * (d.1 - c.1) - (c.1 - a.1) * (d.0 - c.0)) / slant
  along_second = F64((c.0 - a.0) * (b.1 - a.1) - (c.1 - a.1) * (b.0 - a.0)) / slant
  0.0 < along_first < 1.0 and 0.0 < along_second < 1.0
}

// Blue is color 0, and has the even pairs.
fn count_against(floor: Floor, color: Int) -> Int {
  var count = 0
  for a in 0..12 {
    for b in 0..a {
      is_crossed = cross(floor[a], floor[(a + 1) % 12], floor[b], floor[b + 1])
      if is_crossed and (a % 2 == color or b % 2 == color) { count += 1 }
    }
  }

  count
}

fn Model.floor(self) -> Floor { @floors[@moved.size] }

fn Model.try_step(edit self, guest: Guest, arrows: [Arrow]) {
  var floor = @floor()
  home = floor[guest]
  for arrow in arrows {
    (x, y) = (floor[guest].0 + arrow.x, floor[guest].1 + arrow.y)
    if 0 <= x < 9 and 0 <= y < 9 and length(home, (x, y)) <= 2.5 { floor[guest] = (x, y) }
  }

  if @moved.size < 20 and @moved.last() != guest and floor[guest] != home and is_sound(floor) {
    @floors.push(floor)
    @moved.push(guest)
  }
}

fn Model.undo(edit self) {
  if @moved.pop() is not none { _ = @floors.pop() }
}

// Most random steps are refused, and keys are slow to press, so three in four are drawn again until
// they're legal.
fn random_try(model: Model, edit rng: random.Rng) -> (Guest, List<Arrow>) {
  must_be_legal = rng.below(4) > 0
  loop {
    guest = rng.below(12)
    arrows = List.filled_by(rng.below(5), _ => Arrow.all[rng.below(4)])
    var tried = copy model
    tried.try_step(guest, arrows)
    if tried != model or not must_be_legal { return (guest, arrows) }
  }
}

fn expect_floor(tab: BrowserTab, floor: Floor) {
  expect totals(tab) == "{count_against(floor, 0)} to {count_against(floor, 1)}"
  for guest, (x, y) in floor {
    expect tab.count(css("#person-{guest}[aria-label*='column {x + 1}, row {y + 1},']")) == 1
  }
}

fn expect_chart(tab: BrowserTab, floors: [Floor]) {
  blue = floors.map(floor => "{count_against(floor, 0)}").join(", ")
  orange = floors.map(floor => "{count_against(floor, 1)}").join(", ")
  expect tab.attribute(css(".timeline svg"), "aria-label") == "Blue: {blue}. Orange: {orange}."
}

// Plays a game or a leg from knot 1's opening, and calls `check` on each floor along the way.
fn play_at_random(tab: BrowserTab, edit rng: random.Rng, check: fn(Floor)) -> Model {
  var model = Model { floors: [knot_1] }
  while model.moved.size < 20 {
    match rng.below(20) {
      0 => tab.reload()
      1 | 2 => {
        tab.press("u")
        model.undo()
      }
      else => {
        (guest, arrows) = random_try(model, edit rng)
        tab.focus(css("#person-{guest}"))
        for arrow in arrows { tab.press(arrow.name) }
        tab.press("enter")
        tab.press("escape")
        model.try_step(guest, arrows)
      }
    }

    check(model.floor())
    expect_chart(tab, model.floors)
  }

  model
}

test "a whole game, with refusals, Undo and reloads, agrees with the model" with test_tabs {
  set_time_limit(240s)
  var rng = random.new(each(1, 2))
  tab = game_after([])
  tab.set_reduced_motion(true)
  model = play_at_random(tab, edit rng, floor => expect_floor(tab, floor))
  for turn, floor in model.floors {
    tab.type("Look back", "{turn}")
    expect_floor(tab, floor)
  }
}

// Player 1's total and Player 2's. In the second leg, `first` is the floor that the first ended on.
fn match_totals(first: Floor?, floor: Floor) -> (Int, Int) {
  (blue, orange) = (count_against(floor, 0), count_against(floor, 1))
  ended = first else return (blue, orange)
  (count_against(ended, 0) + orange, count_against(ended, 1) + blue)
}

fn expect_match(tab: BrowserTab, first: Floor?, floor: Floor) {
  expect_floor(tab, floor)
  (one, two) = match_totals(first, floor)
  leg = if first is none { "First" } else { "Second" }
  expect standing(tab) == "{leg} leg, Player 1 {one}, Player 2 {two}"
}

test "a whole match, with refusals, Undo and reloads, agrees with the model" with test_tabs {
  set_time_limit(360s)
  var rng = random.new(3)
  tab = game_after([], setup: `{"knot":1,"is_match":true}`)
  tab.set_reduced_motion(true)
  first = play_at_random(tab, edit rng, floor => expect_match(tab, none, floor))
  tab.click("Second leg")
  tab.press("u")
  second = play_at_random(tab, edit rng, floor => expect_match(tab, first.floor(), floor))
  (one, two) = match_totals(first.floor(), second.floor())
  winner = if one < two { "Player 1 wins!" } else { "Player 2 wins!" }
  expect tab.texts(css(".caller h2")) == [if one == two { "A dead heat!" } else { winner }]
  for moment, floor in first.floors + second.floors {
    tab.type("Look back", "{moment}")
    expect_match(tab, if moment <= 20 { none } else { first.floor() }, floor)
  }
}
