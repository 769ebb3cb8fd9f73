// Looking back at what a hint would have said, on the page.
import test_tabs { BrowserTab, css, wait }
import ./opening
import ./opponent { Level }
import ./playing {
  call, click_dot, news, open_page, play_by_hand, play_by_hints, resume, standing, start_match,
  take_step, totals, turn,
}
import ./record { Record, Setup }
import ./samples {
  first_leg_end, match_at, match_end, play_out, played_game, second_leg_start, step,
}

with test_tabs

const taken = " That's the step that was taken."

// You are Orange, and take the hint on each of your turns.
fn by_hints(knot: opening.KnotNumber, opponent: Level) -> Record {
  played_game(Setup { knot, opponent }).record()
}

fn column_or_row(tab: BrowserTab, attribute: Str) -> Int {
  (tab.attribute(css(".hinted"), attribute)?.to_int() else panic("the ring is on a dot")) / 100 + 1
}

// The marked guest, and the column and row of the gold ring.
fn step_shown(tab: BrowserTab) -> Text {
  expect tab.count(css(".hinted, .arrow, .is-suggested")) == 3
  name = tab.name_of(css(".is-suggested")).cut(',').0
  expect tab.texts(css(".name")).has(name)
  "{name} to {column_or_row(tab, "cx")}, {column_or_row(tab, "cy")}"
}

fn shows_no_step(tab: BrowserTab) -> Bool {
  tab.count(css(".hinted, .arrow, .is-suggested, .hindsight")) == 0
}

fn afterthought(tab: BrowserTab) -> Text { tab.texts(css(".hindsight")).join("") }

fn would_have_said(name: Str, effect: Str) -> Text {
  "A hint would have said: if {name} steps to the gold ring, {effect}"
}

// You are Blue, and lose by 8 to 4 with a last step of your own.
fn lost_game() -> BrowserTab {
  hinted = played_game(Setup { knot: 1, opponent: :playful, your_team: :blue }).record()
  tab = resume(Record { ..hinted, steps: hinted.steps[..18] + [step(6, 5, 3)] })
  wait(3s)
  expect totals(tab) == "8 to 4" and turn(tab) == "Playful wins!, After turn 20"
  tab
}

test "looking back shows the step that a hint would have given, with the floor as it stood" {
  set_time_limit(120s)
  tab = lost_game()
  chart = tab.name_of(css(".timeline svg"))
  tab.type("Look back", "18")
  expect totals(tab) == "5 to 5" and call(tab).starts_with("Playful moved Kai.")
  expect step_shown(tab) == "Ben to 3, 4"
  expect afterthought(tab)
    == would_have_said("Ben", "Blue stays at 5, and Orange rises from 5 to 6.")
  wait(3s)
  expect tab.attribute(css("#person-1"), "transform") == "translate(400 200)"
  expect tab.count(css(".arrow[transform^='translate(400 200) rotate(153.4']")) == 1
  expect tab.texts(css(".name")) == ["Kai", "Ben"] and tab.count(css(".trail")) == 1
  expect tab.count(css(".change, .target")) == 0 and tab.name_of(css(".timeline svg")) == chart
}

test "the step can't be taken, is gone after Undo, and is then what Hint gives" {
  set_time_limit(120s)
  tab = lost_game()
  saved = tab.stored(:local, "game")
  tab.type("Look back", "18")
  wait(3s)
  before = tab.screen()
  click_dot(tab, (2, 3))
  click_dot(tab, (4, 2))
  click_dot(tab, (2, 3))
  for _ in 0..2 { tab.press_in(css("#person-1"), "enter") }
  expect tab.screen() == before and step_shown(tab) == "Ben to 3, 4"
  expect tab.stored(:local, "game") == saved
  tab.click("Undo")
  expect turn(tab) == "Your last turn, Turn 19 of 20" and shows_no_step(tab)
  tab.click("Hint")
  expect turn(tab) == "Hint: move Ben, Turn 19 of 20"
  expect tab.count(css(".hinted[cx='200'][cy='300']")) == 1
}

test "either team's step is shown, whoever played, and it says if that very step was taken" {
  set_time_limit(120s)
  played = by_hints(1, :playful)
  tab = resume(Record { ..played, setup: each(played.setup, Setup { knot: 1 }) })
  ending = tab.screen()
  expect shows_no_step(tab) and call(tab) == "Blue ends with 7 crossings, and Orange with 5."
  tab.type("Look back", "0")
  expect step_shown(tab) == "Gus to 6, 6"
  expect afterthought(tab)
    == would_have_said("Gus", "Blue falls from 8 to 6, and Orange falls from 9 to 8.")
  tab.type("Look back", "1")
  expect step_shown(tab) == "Elsa to 6, 4" and call(tab).contains(" moved Ben.")
  expect afterthought(tab)
    == would_have_said("Elsa", "Orange stays at 9, and Blue rises from 8 to 10.") + taken
  tab.type("Look back", "10")
  expect step_shown(tab) == "Gus to 7, 4"
  expect afterthought(tab)
    == would_have_said("Gus", "Blue falls from 8 to 7, and Orange rises from 5 to 7.")
  tab.type("Look back", "11")
  expect call(tab).contains(" moved Gus.")
  tab.type("Look back", "20")
  expect shows_no_step(tab) and tab.screen() == ending
}

test "on Ruthless's turn, the step shown is still a hint's" {
  set_time_limit(120s)
  tab = resume(by_hints(2, :ruthless))
  expect totals(tab) == "5 to 7"
  tab.type("Look back", "0")
  expect step_shown(tab) == "June to 3, 9"
  expect afterthought(tab)
    == would_have_said("June", "Blue rises from 8 to 9, and Orange rises from 9 to 12.")
  tab.type("Look back", "1")
  expect call(tab).starts_with("Ruthless moved Kai.")
}

test "both legs of a match show their steps, and the totals stay as they stood" {
  set_time_limit(120s)
  tab = resume(Record { ..match_at(match_end), had_help: each(true, false) })
  saved = tab.stored(:local, "game")
  tab.type("Look back", "2")
  expect step_shown(tab) == "Dev to 7, 2" and standing(tab) == "First leg, You 9, Playful 10"
  tab.type("Look back", "{first_leg_end}")
  expect shows_no_step(tab)
  tab.type("Look back", "{second_leg_start + 1}")
  expect step_shown(tab) == "Elsa to 7, 5" and standing(tab) == "Second leg, You 11, Playful 15"
  expect tab.stored(:local, "game") == saved
  tab.click("Next knot")
  expect shows_no_step(tab)
}

test "between the legs, steps are shown if you've had a hint, until the second leg begins" {
  set_time_limit(120s)
  tab = open_page()
  start_match(tab, 1, "Playful", "Orange")
  play_by_hints(tab)
  tab.type("Look back", "2")
  expect step_shown(tab) == "Dev to 7, 2"
  tab.click("Second leg")
  expect shows_no_step(tab)
}

test "looking back between the legs gives no help toward a star, and doesn't cost it" {
  set_time_limit(120s)
  tab = resume(match_at(first_leg_end))
  expect shows_no_step(tab)
  tab.type("Look back", "0")
  expect tab.count(css(".hinted, .arrow, .is-suggested, .name")) == 0
  expect afterthought(tab)
    == "Hints stay hidden until the match is over, since you can still earn a star."
  play_by_hand(tab, first_leg_end)
  expect news(tab) == "A new best, and you've earned a star!"
  tab.type("Look back", "0")
  expect step_shown(tab) == "Gus to 6, 6"
}

test "in every position of a game, looking back shows what the Hint button gave there" {
  set_time_limit(240s)
  tab = resume(Record { setup: Setup { knot: 7 } })
  var given = List<Text>()
  for played in play_out(7, :playful, :playful).turns {
    tab.press("h")
    name = tab.name_of(css(".is-held")).cut(',').0
    given.push("{name} to {column_or_row(tab, "cx")}, {column_or_row(tab, "cy")}")
    tab.press("escape")
    take_step(tab, played.step)
  }

  for moment, hinted in given {
    tab.type("Look back", "{moment}")
    expect step_shown(tab) == hinted
  }
}

test "no name tag touches a crossing's mark or another tag, at the ending or while looking back" {
  set_time_limit(240s)
  tab = resume(by_hints(1, :playful))
  tab.set_reduced_motion(true)
  expect tab.texts(css(".name")) == ["Femi"]
  for moment in reverse 0..=20 {
    tab.type("Look back", "{moment}")
    wait(3s)
    labels = tab.bounding_boxes(css(".name, .mark"))
    for name in tab.bounding_boxes(css(".name")) {
      expect labels.count(label => label.overlaps(name)) == 1
    }
  }
}

test "Undo stays where it is while you look back, and when play goes on" {
  set_time_limit(120s)
  tab = lost_game()
  (width, height) = each((390, 1100), (1280, 900))
  tab.resize(width, height)
  row = tab.bounding_box("Undo").y
  tab.type("Look back", "16")
  expect afterthought(tab).ends_with(taken) and tab.bounding_box("Undo").y == row
  tab.click("Undo")
  expect tab.bounding_box("Undo").y == row
}
