// Whatever is done in other tabs, a reload takes nothing away from this one, and adds only what was
// played in the same game.
import json
import random
import test_tabs { BrowserTab, css, wait }
import ./playing {
  book_for, game_after, join_hands, news, open_page, open_save, play_by_hand, play_by_hints, resume,
  standing, starred, start_match, totals, turn, unstarred,
}
import ./record { Record }
import ./samples { first_leg_end, match_at, step, your_last_turn, your_last_turn_but_one }
import ./setup { Setup }

with test_tabs

type Deed = take_step | undo | start_next | let_the_page_think | reload

// The knot, the players and Blue's count after each turn. A further step only adds to its end.
fn story(tab: BrowserTab) -> Text {
  heading = tab.texts(css(".team h2, .timeline h2 span")).join(", ")
  "{heading}. {tab.name_of(css(".timeline svg")).cut('.').0},"
}

fn perform(tab: BrowserTab, deed: Deed) {
  match deed {
    :take_step => {
      tab.press("h")
      if tab.count(css(".hinted")) == 1 { tab.press("enter") }
    }
    :undo => tab.press("u")
    :start_next => {
      tab.click("New game")
      join_hands(tab)
    }
    :let_the_page_think => wait(3s)
    :reload => tab.reload()
  }
}

test "a reload loses nothing of a tab's game, and a new tab has the one that was last played" {
  set_time_limit(240s)
  (seed, setup) = each((1, `{"knot":1}`), (2, `{"knot":1,"opponent":"playful"}`))
  var rng = random.new(seed)
  tabs = [game_after([], setup: setup), open_page()]
  for _ in 0..60 {
    (tab, deed) = (tabs[rng.below(2)], Deed.all[rng.below(Deed.all.size)])
    before = story(tab)
    perform(tab, deed)
    if deed == :reload {
      expect story(tab).starts_with(before)
    } else if deed != :let_the_page_think and story(tab) != before {
      fresh = open_page()
      expect story(fresh) == story(tab)
      fresh.close()
    }
  }
}

// A match at turn 4, with Elsa moved by hand just as a hint would have said.
fn begin_by_hand() -> BrowserTab {
  tab = open_page()
  start_match(tab, 1, "Playful", "Orange")
  play_by_hand(tab, 0, to: 3)
  expect turn(tab) == "Your turn, Turn 4 of 20" and totals(tab) == "10 to 10"
  tab
}

test "a reload keeps a match, and its star, though another tab has started one just like it" {
  set_time_limit(240s)
  (first, second) = (begin_by_hand(), open_page())
  start_match(second, 1, "Playful", "Orange")
  play_by_hints(second, turns: 5)
  for tab in [first, second] { tab.reload() }
  expect turn(first) == "Your turn, Turn 4 of 20" and totals(first) == "10 to 10"
  expect turn(second) == "Your turn, Turn 12 of 20" and totals(second) == "7 to 6"
  play_by_hand(first, 3)
  expect news(first) == "A new best, and you've earned a star!"
}

test "a reload brings in the steps and the help of a tab that resumed the same match" {
  set_time_limit(240s)
  (first, second) = (begin_by_hand(), open_page())
  play_by_hints(second, turns: 4)
  first.reload()
  expect turn(first) == "Your turn, Turn 12 of 20" and totals(first) == "7 to 6"
  play_by_hand(first, 11)
  expect news(first) == "That's a new best on this knot."
}

// Which of the games that have been started a tab has, and how many steps are in it.
data Holding { game: Int, steps: Int }

// Every game here is on one knot and is played by hints, so they all look alike. The first is an
// old save, from before games had ids.
test "a reload brings in another tab's steps just when they were played in the same game" {
  set_time_limit(240s)
  var rng = random.new(each(1, 2, 3))
  var tabs = [game_after([]), open_page(), open_page()]
  var latest = Holding { game: 0, steps: 0 }
  var held = [latest; 3]
  for deed in 1..=50 {
    at = rng.below(3)
    match rng.below(10) {
      0 => {
        tabs[at].click("New game")
        tabs[at].type("Knot, from 1 to 100", "1")
        join_hands(tabs[at])
        latest = Holding { game: deed, steps: 0 }
        held[at] = latest
      }
      1 => {
        tabs[at].close()
        tabs[at] = open_page()
        held[at] = latest
      }
      2..=5 => {
        perform(tabs[at], :take_step)
        held[at].steps += 1
        latest = held[at]
      }
      else => {
        tabs[at].reload()
        if latest.game == held[at].game and latest.steps > held[at].steps { held[at] = latest }
      }
    }

    expect tabs[at].count(css(".played")) == held[at].steps
  }
}

test "a tab's older save resumes, and is joined only by tabs that resume it from then on" {
  own = Record { setup: Setup { knot: 1 }, steps: [step(6, 5, 5)] }
  (latest, after) = each(
    (own, "Blue's turn, Turn 3 of 20"),
    (Record { ..own, steps: own.steps + [step(4, 5, 2)] }, "Orange's turn, Turn 2 of 20"),
  )
  first = open_save(json.encode(latest), own: json.encode(own))
  expect turn(first) == "Orange's turn, Turn 2 of 20"
  perform(open_page(), :take_step)
  first.reload()
  expect turn(first) == after
}

test "two tabs that think at once each take one step, and don't disturb each other" {
  (first, second) = (open_page(), open_page())
  wait(3s)
  second.press("h")
  second.press("enter")
  wait(3s)
  expect turn(first) == "Your turn, Turn 2 of 20" and turn(second) == "Your turn, Turn 4 of 20"
  first.reload()
  expect turn(first) == "Your turn, Turn 4 of 20"
}

test "a new game in another tab doesn't take the place of this tab's" {
  first = game_after([step(6, 5, 5), step(4, 5, 2), step(1, 6, 3)])
  second = open_page()
  second.click("New game")
  second.click("Join hands")
  second.click("Give it up")
  first.reload()
  expect turn(first) == "Orange's turn, Turn 4 of 20" and first.is_visible("Knot 1")
}

test "a reload brings in a second leg that another tab began, and never goes back to the first" {
  set_time_limit(120s)
  first = resume(match_at(first_leg_end))
  (second, third) = (open_page(), open_page())
  second.click("Second leg")
  first.reload()
  expect standing(first) == "Second leg, You 13, Playful 16"
  third.click("Undo")
  first.reload()
  expect standing(first) == "Second leg, You 13, Playful 16" and first.is_disabled("Undo")
}

test "a reload that brings in another tab's steps remembers either tab's help" {
  set_time_limit(240s)
  tabs = [resume(match_at(your_last_turn_but_one)), open_page()]
  helped = each(0, 1, 2)
  if helped < 2 {
    tabs[helped].press("h")
    tabs[helped].press("escape")
  }

  play_by_hand(tabs[1], your_last_turn_but_one, to: your_last_turn)
  tabs[0].reload()
  play_by_hand(tabs[0], your_last_turn)
  expect book_for(tabs[0], "Playful") == if helped < 2 { unstarred } else { starred }
}

test "a hint makes a match the last one played, but not a single game" {
  (setup, resumed) = each((`{"knot":1}`, "Knot 2"), (`{"knot":1,"is_match":true}`, "Knot 1"))
  (first, second) = (game_after([], setup: setup), open_page())
  for button in ["New game", "Join hands"] { second.click(button) }
  expect second.is_visible("Knot 2")
  first.click("Hint")
  expect open_page().texts(css(".timeline h2 span")) == [resumed]
}

test "a match that was saved before there were ids is shared with the next tab to open" {
  set_time_limit(120s)
  first = resume(Record { ..match_at(your_last_turn_but_one), id: none })
  play_by_hand(open_page(), your_last_turn_but_one, to: your_last_turn)
  first.reload()
  expect turn(first) == "Your last turn, Turn 19 of 20"
}
