// Looking back over a game or a match, and at what a hint would have said.
import test_tabs { BoundingBox, BrowserTab, css, wait }
import ./opening
import ./opponent { Level }
import ./playing {
  call, click_dot, game_after, news, open_page, place_of, play_by_hand, play_by_hints, resume,
  standing, start_match, take_step, teams, totals, turn,
}
import ./record { Record, duel_of, record_of }
import ./samples {
  against_playful, finish_leg, first_leg_end, match_at, match_end, nineteen_steps, play_out,
  played_game, played_match, sample_id, second_leg_start, step,
}
import ./setup { Setup }

with test_tabs

const taken = " That's the step that was taken."

fn hinted_and_taken(duel: Duel, moment: Size) -> (Step, Bool)? {
  hindsight_at(duel, moment).map(it => (it.step, it.was_taken))
}

test "hindsight is the hint for either team, and was taken only if guest and dot both agree" {
  set_time_limit(120s)
  duel = played_game(Setup { knot: 1, opponent: :playful })
  expect hinted_and_taken(duel, 0) == (step(6, 5, 5), false)
  expect hinted_and_taken(duel, 1) == (step(4, 5, 3), true)
  expect hinted_and_taken(duel, 10) == (step(6, 6, 3), false)
  expect duel.game().turns[10].step == step(6, 5, 5)
  expect hindsight_at(duel, 20) is none and hindsight_at(duel.rewound(19), 0) is none

  var other_guest = Duel(Setup { knot: 1 }, sample_id)
  other_guest.offer(step(0, 5, 5), :player)
  finish_leg(edit other_guest)
  expect other_guest.game().turns[0].step == step(0, 5, 5)
  expect hinted_and_taken(other_guest, 0) == (step(6, 5, 5), false)
}

test "in a match played by hints, each of your steps was taken, and neither leg's end has one" {
  set_time_limit(120s)
  duel = played_match(against_playful)
  expect hindsight_at(duel, first_leg_end) is none and hindsight_at(duel, match_end) is none
  for turn in 0..10 {
    for moment in [2 * turn + 1, second_leg_start + 2 * turn] {
      expect hindsight_at(duel, moment)?.was_taken == true
    }
  }
}

test "between the legs, hindsight is hidden only if there's a star to play for" {
  set_time_limit(120s)
  var duel = played_game(against_playful)
  expect hindsight_at(duel, 0) is none
  friends =
    duel_of(Record { ..record_of(duel), setup: Setup { knot: 1, is_match: true } }, sample_id)
  duel.note_hint()
  for starless in [duel, friends] { expect hindsight_at(starless, 0)?.step == step(6, 5, 5) }
}

// You are Orange, and take the hint on each of your turns.
fn by_hints(knot: opening.KnotNumber, opponent: Level) -> Record {
  record_of(played_game(Setup { knot, opponent }))
}

fn column_or_row(tab: BrowserTab, attribute: Str) -> Int {
  (tab.attribute(css(".hinted"), attribute)?.to_int() else panic("the ring is on a dot")) / 100 + 1
}

// The marked guest, and the column and row of the gold ring.
fn step_shown(tab: BrowserTab) -> Text {
  expect tab.count(css(".hinted, .arrow, .is-suggested")) == 3
  name = tab.name_of(css(".is-suggested")).cut(',').0
  expect tab.texts(css(".name")).has(name)
  "{name} to {column_or_row(tab, "cx")}, {column_or_row(tab, "cy")}"
}

fn shows_no_step(tab: BrowserTab) -> Bool {
  tab.count(css(".hinted, .arrow, .is-suggested, .hindsight")) == 0
}

fn afterthought(tab: BrowserTab) -> Text { tab.texts(css(".hindsight")).join("") }

fn would_have_said(name: Str, effect: Str) -> Text {
  "A hint would have said: if {name} steps to the gold ring, {effect}"
}

// You are Blue, and lose by 8 to 4 with a last step of your own.
fn lost_game() -> BrowserTab {
  hinted = record_of(played_game(Setup { knot: 1, opponent: :playful, your_team: :blue }))
  tab = resume(Record { ..hinted, steps: hinted.steps[..18] + [step(6, 5, 3)] })
  wait(3s)
  expect totals(tab) == "8 to 4" and turn(tab) == "Playful wins!, After turn 20"
  tab
}

test "looking back shows the step that a hint would have given, with the floor as it stood" {
  set_time_limit(120s)
  tab = lost_game()
  chart = tab.name_of(css(".timeline svg"))
  tab.type("Look back", "18")
  expect totals(tab) == "5 to 5" and call(tab).starts_with("Playful moved Kai.")
  expect step_shown(tab) == "Ben to 3, 4"
  expect afterthought(tab)
    == would_have_said("Ben", "Blue stays at 5, and Orange rises from 5 to 6.")
  wait(3s)
  expect tab.attribute(css("#person-1"), "transform") == "translate(400 200)"
  expect tab.count(css(".arrow[transform^='translate(400 200) rotate(153.4']")) == 1
  expect tab.texts(css(".name")) == ["Kai", "Ben"] and tab.count(css(".trail")) == 1
  expect tab.count(css(".change, .target")) == 0 and tab.name_of(css(".timeline svg")) == chart
}

test "the step can't be taken, is gone after Undo, and is then what Hint gives" {
  set_time_limit(120s)
  tab = lost_game()
  saved = tab.stored(:local, "game")
  tab.type("Look back", "18")
  wait(3s)
  before = tab.screen()
  click_dot(tab, (2, 3))
  click_dot(tab, (4, 2))
  click_dot(tab, (2, 3))
  for _ in 0..2 { tab.press_in(css("#person-1"), "enter") }
  expect tab.screen() == before and step_shown(tab) == "Ben to 3, 4"
  expect tab.stored(:local, "game") == saved
  tab.click("Undo")
  expect turn(tab) == "Your last turn, Turn 19 of 20" and shows_no_step(tab)
  tab.click("Hint")
  expect turn(tab) == "Hint: move Ben, Turn 19 of 20"
  expect tab.count(css(".hinted[cx='200'][cy='300']")) == 1
}

test "either team's step is shown, whoever played, and it says if that very step was taken" {
  set_time_limit(120s)
  played = by_hints(1, :playful)
  tab = resume(Record { ..played, setup: each(played.setup, Setup { knot: 1 }) })
  ending = tab.screen()
  expect shows_no_step(tab) and call(tab) == "Blue ends with 7 crossings, and Orange with 5."
  tab.type("Look back", "0")
  expect step_shown(tab) == "Gus to 6, 6"
  expect afterthought(tab)
    == would_have_said("Gus", "Blue falls from 8 to 6, and Orange falls from 9 to 8.")
  tab.type("Look back", "1")
  expect step_shown(tab) == "Elsa to 6, 4" and call(tab).contains(" moved Ben.")
  expect afterthought(tab)
    == would_have_said("Elsa", "Orange stays at 9, and Blue rises from 8 to 10.") + taken
  tab.type("Look back", "10")
  expect step_shown(tab) == "Gus to 7, 4"
  expect afterthought(tab)
    == would_have_said("Gus", "Blue falls from 8 to 7, and Orange rises from 5 to 7.")
  tab.type("Look back", "11")
  expect call(tab).contains(" moved Gus.")
  tab.type("Look back", "20")
  expect shows_no_step(tab) and tab.screen() == ending
}

test "on Ruthless's turn, the step shown is still a hint's" {
  set_time_limit(120s)
  tab = resume(by_hints(2, :ruthless))
  expect totals(tab) == "5 to 7"
  tab.type("Look back", "0")
  expect step_shown(tab) == "June to 3, 9"
  expect afterthought(tab)
    == would_have_said("June", "Blue rises from 8 to 9, and Orange rises from 9 to 12.")
  tab.type("Look back", "1")
  expect call(tab).starts_with("Ruthless moved Kai.")
}

test "both legs of a match show their steps, and the totals stay as they stood" {
  set_time_limit(120s)
  tab = resume(Record { ..match_at(match_end), had_help: each(true, false) })
  saved = tab.stored(:local, "game")
  tab.type("Look back", "2")
  expect step_shown(tab) == "Dev to 7, 2" and standing(tab) == "First leg, You 9, Playful 10"
  tab.type("Look back", "{first_leg_end}")
  expect shows_no_step(tab)
  tab.type("Look back", "{second_leg_start + 1}")
  expect step_shown(tab) == "Elsa to 7, 5" and standing(tab) == "Second leg, You 11, Playful 15"
  expect tab.stored(:local, "game") == saved
  tab.click("Next knot")
  expect shows_no_step(tab)
}

test "between the legs, steps are shown if you've had a hint, until the second leg begins" {
  set_time_limit(120s)
  tab = open_page()
  start_match(tab, 1, "Playful", "Orange")
  play_by_hints(tab)
  tab.type("Look back", "2")
  expect step_shown(tab) == "Dev to 7, 2"
  tab.click("Second leg")
  expect shows_no_step(tab)
}

test "looking back between the legs gives no help toward a star, and doesn't cost it" {
  set_time_limit(120s)
  tab = resume(match_at(first_leg_end))
  expect shows_no_step(tab)
  tab.type("Look back", "0")
  expect tab.count(css(".hinted, .arrow, .is-suggested, .name")) == 0
  expect afterthought(tab)
    == "Hints stay hidden until the match is over, since you can still earn a star."
  play_by_hand(tab, first_leg_end)
  expect news(tab) == "A new best, and you've earned a star!"
  tab.type("Look back", "0")
  expect step_shown(tab) == "Gus to 6, 6"
}

test "between the legs, steps are shown once an Undo has cost the star" {
  set_time_limit(240s)
  tab = open_page()
  start_match(tab, 1, "Playful", "Orange")
  play_by_hand(tab, 0, to: first_leg_end)
  expect totals(tab) == "7 to 5"
  tab.type("Look back", "2")
  expect tab.count(css(".hinted, .arrow, .is-suggested")) == 0
  tab.click("Undo")
  expect turn(tab) == "Your last turn, Turn 20 of 20" and totals(tab) == "6 to 5"
  take_step(tab, step(5, 5, 2))
  tab.type("Look back", "2")
  expect step_shown(tab) == "Dev to 7, 2"
}

test "in every position of a game, looking back shows what the Hint button gave there" {
  set_time_limit(240s)
  tab = resume(Record { setup: Setup { knot: 7 } })
  var given = List<Text>()
  for played in play_out(7, :playful, :playful).turns {
    tab.press("h")
    name = tab.name_of(css(".is-held")).cut(',').0
    given.push("{name} to {column_or_row(tab, "cx")}, {column_or_row(tab, "cy")}")
    tab.press("escape")
    take_step(tab, played.step)
  }

  for moment, hinted in given {
    tab.type("Look back", "{moment}")
    expect step_shown(tab) == hinted
  }
}

test "no name tag touches a crossing's mark or another tag, at the ending or while looking back" {
  set_time_limit(240s)
  tab = resume(by_hints(1, :playful))
  tab.set_reduced_motion(true)
  expect tab.texts(css(".name")) == ["Femi"]
  for moment in reverse 0..=20 {
    tab.type("Look back", "{moment}")
    wait(3s)
    labels = tab.bounding_boxes(css(".name, .mark"))
    for name in tab.bounding_boxes(css(".name")) {
      expect labels.count(label => label.overlaps(name)) == 1
    }
  }
}

test "a finished game can be looked back over, and the next one starts afresh" {
  tab = game_after(nineteen_steps() + [step(1, 4, 4)])
  tab.type("Look back", "2")
  expect turn(tab) == "Looking back, After turn 2" and totals(tab) == "10 to 9"
  expect call(tab) == "Orange moved Elsa. Orange stays at 9, and Blue rises from 8 to 10."
  expect place_of(tab, 4) == "translate(500 300)" and tab.count(css(".change")) == 0
  tab.click("Next knot")
  expect tab.is_visible("Knot 2")
  for _ in 0..3 {
    tab.press("h")
    tab.press("enter")
  }

  expect turn(tab) == "Orange's turn, Turn 4 of 20"
}

test "looking back moves the chart's markers, and changes neither the save nor what Undo undoes" {
  tab = game_after(nineteen_steps() + [step(1, 4, 4)])
  tab.type("Look back", "2")
  expect tab.count(css(".line.blue circle[cx='34']")) == 1 and tab.count(css(".played")) == 2
  marker = tab.attribute(css(".line.blue circle"), "cy") else panic("a circle has a height")
  expect tab.count(css(".line.blue polyline[points*=' 34,{marker} ']")) == 1
  if each(false, true) { tab.reload() }
  tab.click("Undo")
  expect turn(tab) == "Orange's last turn, Turn 20 of 20" and totals(tab) == "6 to 7"
}

test "the banner has the outcome's color, whichever turn is being shown" {
  (last, color) = each((step(1, 4, 4), "orange"), (step(8, 0, 8), "blue"), (step(4, 8, 2), "level"))
  tab = game_after(nineteen_steps() + [last])
  for played in 0..=20 {
    tab.type("Look back", "{played}")
    expect tab.attribute(css(".finale"), "class") == "finale {color}"
  }
}

test "Look back covers both legs, with the teams, totals and chart as they stood" {
  set_time_limit(120s)
  tab = resume(match_at(match_end))
  expect tab.attribute("Look back", "max") == "{match_end}"
  tab.type("Look back", "{first_leg_end}")
  expect teams(tab) == "Blue · Playful, Orange · You" and turn(tab) == "Looking back, After turn 20"
  expect totals(tab) == "7 to 5" and standing(tab) == "First leg, You 5, Playful 7"
  expect call(tab).starts_with("You moved") and tab.count(css(".is-lit")) == 0
  expect tab.name_of(css(".timeline svg")).contains(", 7. Orange:")
  tab.type("Look back", "{second_leg_start}")
  expect teams(tab) == "Blue · You, Orange · Playful" and turn(tab) == "Looking back, After turn 0"
  expect standing(tab) == "Second leg, You 13, Playful 16"
  expect tab.name_of(css(".timeline svg")).contains(", 6. Orange:")
  tab.type("Look back", "{match_end}")
  expect turn(tab) == "You win!, After turn 20"
}

test "between the legs, you can look back, and then undo or go on" {
  set_time_limit(120s)
  tab = resume(match_at(first_leg_end))
  expect tab.attribute("Look back", "max") == "{first_leg_end}"
  tab.type("Look back", "0")
  expect turn(tab) == "Looking back, After turn 0"
    and standing(tab) == "First leg, You 9, Playful 8"
  (button, after) =
    each(("Undo", "Your last turn, Turn 20 of 20"), ("Second leg", "Your turn, Turn 1 of 20"))
  tab.click(button)
  expect turn(tab) == after
}

// The rest are about where the slider and the floor are in the window.

// A match's ending has the most words, and these have the longest names, which swap for a leg.
test "the slider stays put as the words change, and they all fit, in windows of any shape" {
  set_time_limit(360s)
  played = record_of(played_match(Setup { knot: 2, opponent: :ruthless }))
  tab = resume(
    each(
      Record { ..played, news: :best_and_star },
      Record { ..played, setup: Setup { knot: 2, is_match: true } },
    )
  )
  tab.set_reduced_motion(true)
  var misfits = List<(Int, Int, Int)>()
  for (width, height) in [(320, 568), (390, 664), (568, 320), (1366, 650)] {
    tab.resize(width, height)
    tab.type("Look back", "0")
    first = tab.bounding_box("Look back")
    for moment in 0..=match_end {
      tab.type("Look back", "{moment}")
      boxes = tab.bounding_boxes(css(".prompts, .game-buttons, .hindsight, .timeline input"))
      (room, words, slider) = (boxes[0], boxes[boxes.size - 2], boxes[boxes.size - 1])
      if slider != first or words.y + words.height > room.y + room.height {
        misfits.push((width, height, moment))
      }
    }
  }

  expect misfits == []
}

test "on a phone, a finger drags the slider from end to end, with room for the whole floor" {
  set_time_limit(240s)
  tab = resume(record_of(played_game(Setup { knot: 1, opponent: :playful })), phone: (390, 664))
  tab.set_reduced_motion(true)
  tab.focus("Look back")
  (slider, floor) = (tab.bounding_box("Look back"), tab.bounding_box(css(".board")))
  expect slider.y + slider.height - floor.y <= 664.0
  (notch, middle) = ((slider.width - 16.0) / 20.0, slider.height / 2.0)
  tab.finger_down("Look back", 8.0 + 20.0 * notch, middle)
  held = tab.bounding_box("Look back")

  // The browser ignores a finger until it has gone further than one notch.
  tab.finger_move("Look back", 8.0 + 17.0 * notch, middle)
  for moment in reverse 0..20 {
    tab.finger_move("Look back", 8.0 + F64(moment) * notch, middle)
    expect turn(tab) == "Looking back, After turn {moment}" and tab.count(css(".hinted")) == 1
    expect tab.bounding_box("Look back") == held
  }

  tab.finger_up()
}

fn is_in_window(box: BoundingBox, height: Int) -> Bool {
  box.y >= -0.5 and box.y + box.height <= F64(height) + 0.5
}

// Whether the slider and the whole floor are in the window, with neither over the other.
fn shows_both(tab: BrowserTab, height: Int) -> Bool {
  [floor, slider] = tab.bounding_boxes(css(".board, .timeline input")) else panic("there are two")
  is_in_window(floor, height) and is_in_window(slider, height) and not floor.overlaps(slider)
}

test "on a small phone either way up, the step that's looked back at is on the screen" {
  set_time_limit(240s)
  (width, height) = each((844, 390), (667, 375), (568, 320), (375, 553), (320, 300))
  tab = resume(Record { ..match_at(match_end), had_help: true }, phone: (width, height))
  tab.focus("Look back")
  slider = tab.bounding_box("Look back")
  (notch, middle) = ((slider.width - 16.0) / F64(match_end), slider.height / 2.0)
  tab.finger_down("Look back", 8.0 + F64(match_end) * notch, middle)
  tab.finger_move("Look back", 8.0 + 2.0 * notch, middle)
  expect turn(tab) == "Looking back, After turn 2"
  expect tab.name_of(css(".is-suggested")).starts_with("Dev,")
  expect tab.count(css(".hinted[cx='600'][cy='100']")) == 1
  expect shows_both(tab, height) and tab.bounding_box("Look back") == slider
  tab.finger_up()
}

test "in a window of any shape, the whole floor shows with the slider, and further down too" {
  set_time_limit(360s)
  whole = match_at(match_end)
  one_game = Record { setup: Setup { knot: 1 }, steps: whole.steps }
  tab = resume(each(one_game, whole))
  var misfits = List<(Int, Int)>()
  for width in [320, 390, 544, 568, 740, 900, 1280, 2560] {
    for height in [300, 375, 480, 553, 720, 1024] {
      tab.resize(width, height)
      tab.focus("Rules")
      tab.focus("Look back")
      fits = shows_both(tab, height)
      tab.scroll_by("Look back", 0.0, 2000.0)
      if not fits or not is_in_window(tab.bounding_box(css(".board")), height) {
        misfits.push((width, height))
      }
    }
  }

  expect misfits == []
}

test "Undo stays where it is while you look back, and when play goes on" {
  set_time_limit(120s)
  tab = lost_game()
  (width, height) = each((390, 1100), (1280, 900))
  tab.resize(width, height)
  row = tab.bounding_box("Undo").y
  tab.type("Look back", "16")
  expect afterthought(tab).ends_with(taken) and tab.bounding_box("Undo").y == row
  tab.click("Undo")
  expect tab.bounding_box("Undo").y == row
}
