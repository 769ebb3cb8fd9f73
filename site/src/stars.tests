// Stars, which are for matches that are won with no help.
import test_tabs { css, wait }
import ./playing {
  book_for, news, open_page, play_by_hand, play_by_hints, resume, starred, start_match, turn,
  unstarred,
}
import ./samples {
  match_at, match_end, your_last_turn, your_last_turn_as_orange, your_last_turn_but_one,
}
import ./setup { Setup }

with test_tabs

test "a win by hand earns a star, which a later win by hints leaves" {
  set_time_limit(240s)
  tab = open_page()
  start_match(tab, 1, "Playful", "Orange")

  // These do nothing while the page is thinking, so they're no help.
  tab.press("h")
  tab.press("u")
  play_by_hand(tab, 0)
  expect news(tab) == "A new best, and you've earned a star!"
  expect book_for(tab, "Playful") == starred and book_for(tab, "Crafty") == ["Won 0 of 100"]
  expect book_for(tab, "A friend") == []
  start_match(tab, 1, "Playful", "Orange")
  play_by_hints(tab)
  tab.click("Second leg")
  play_by_hints(tab)
  expect turn(tab) == "You win!, After turn 20" and book_for(tab, "Playful") == starred
  expect news(tab) == ""
}

test "one hint in the first leg costs the star, even after a reload or in a new tab" {
  set_time_limit(240s)
  var tab = resume(match_at(your_last_turn_as_orange))
  tab.click("Hint")
  tab.press("escape")
  if each(false, true) {
    tab.reload()
  } else {
    tab.close()
    tab = open_page()
  }

  play_by_hand(tab, your_last_turn_as_orange)
  expect book_for(tab, "Playful") == unstarred
}

test "one step that's undone and taken again costs the star" {
  set_time_limit(240s)
  moment = each(your_last_turn_as_orange, your_last_turn_but_one)
  tab = resume(match_at(moment))
  play_by_hand(tab, moment, to: moment + 1)
  tab.click("Undo")
  tab.reload()
  play_by_hand(tab, moment)
  expect book_for(tab, "Playful") == unstarred
}

test "a star can come from a narrower win than the best" {
  set_time_limit(120s)
  tab = resume(match_at(your_last_turn))
  tab.store(:unsent, `book/{"level":"playful","knot":1,"margin":4}`, "")
  play_by_hand(tab, your_last_turn)
  expect news(tab) == "You've earned this knot's star!"
  tab.click("New game")
  expect tab.name_of(css("#knot-1 input")) == "Knot 1, Won by 4, with a star"
}

test "a dead heat earns no star" {
  set_time_limit(120s)
  tab = resume(match_at(match_end - 1, setup: Setup { knot: 1, opponent: :crafty }))
  wait(3s)
  expect book_for(tab, "Crafty") == ["Won 0 of 100", "1 Drawn"]
}
