// What goes in the book, as matches are played on the page.
import test_tabs { css, wait }
import ./playing {
  book_for, game_after, news, open_page, play_by_hints, resume, standing, start_match, take_step,
  totals, turn,
}
import ./samples { nearly_over, step }
import ./setup { Setup }

with test_tabs

test "a win stays in the book when it's undone and lost, and is only its own level's" {
  set_time_limit(120s)
  tab = resume(nearly_over())
  expect book_for(tab, "Playful") == ["Won 0 of 100"]
  play_by_hints(tab, turns: 1)
  expect book_for(tab, "Playful") == ["Won 1 of 100", "1 Won by 1"]
  expect book_for(tab, "Crafty") == ["Won 0 of 100"] and book_for(tab, "A friend") == []
  tab.click("Undo")
  take_step(tab, step(6, 5, 3))
  wait(3s)
  expect turn(tab) == "Playful wins!, After turn 20" and news(tab) == ""
  expect book_for(tab, "Playful") == ["Won 1 of 100", "1 Won by 1"]
  tab.reload()
  expect book_for(tab, "Playful") == ["Won 1 of 100", "1 Won by 1"]
}

test "the ending says that it set a new best, after a reload too, but not when it's played again" {
  set_time_limit(120s)
  tab = resume(nearly_over())
  other = open_page()
  for player in [tab, other] { play_by_hints(player, turns: 1) }
  tab.reload()
  expect news(tab) == "That's a new best on this knot." and news(other) == ""
  tab.type("Look back", "5")
  expect news(tab) == ""
  tab.click("Undo")
  play_by_hints(tab, turns: 1)
  expect turn(tab) == "You win!, After turn 20" and news(tab) == ""
}

test "the ending says if the book couldn't be saved" {
  set_time_limit(120s)
  tab = resume(nearly_over())
  tab.set_storage_full(true)
  play_by_hints(tab, turns: 1)
  expect news(tab) == "This result couldn't be saved in the book."
  expect book_for(tab, "Playful") == ["Won 0 of 100"]
}

test "two tabs keep their own matches, and share one book" {
  set_time_limit(240s)
  tabs = [open_page(), open_page()]
  start_match(tabs[0], 1, "Playful", "Orange")
  start_match(tabs[1], 2, "Playful", "Blue")
  for tab in tabs { play_by_hints(tab) }
  expect tabs.map(totals) == ["7 to 5", "7 to 9"]
  for tab in tabs {
    tab.click("Second leg")
    play_by_hints(tab, turns: 3)
  }

  for tab in tabs { tab.reload() }
  for tab in tabs { play_by_hints(tab, turns: 7) }
  expect tabs.map(totals) == ["6 to 5", "9 to 6"]
  expect tabs.map(standing) == ["Second leg, You 11, Playful 12", "Second leg, You 13, Playful 18"]
  for tab in [tabs[0], tabs[1], open_page()] {
    expect book_for(tab, "Playful") == ["Won 2 of 100", "1 Won by 1", "2 Won by 5"]
  }
}

test "two matches that end at the same moment are both entered" {
  set_time_limit(120s)
  first = resume(nearly_over())
  second = resume(nearly_over(setup: Setup { knot: 1, opponent: :crafty }))
  for tab in [first, second] {
    tab.press("h")
    tab.press("enter")
  }

  wait(3s)
  for tab in [first, second] {
    expect book_for(tab, "Playful") == ["Won 1 of 100", "1 Won by 1"]
    expect book_for(tab, "Crafty") == ["Won 0 of 100", "1 Drawn"]
  }
}

test "a loss is entered, and a match that's left after its first leg isn't" {
  set_time_limit(240s)
  tab = resume(nearly_over(setup: Setup { knot: 2, opponent: :ruthless }))
  play_by_hints(tab, turns: 1)
  expect totals(tab) == "8 to 7" and standing(tab) == "Second leg, You 15, Ruthless 12"
  expect book_for(tab, "Ruthless") == ["Won 0 of 100", "2 Lost by 3"]
  start_match(tab, 2, "Ruthless", "Orange")
  play_by_hints(tab)
  expect totals(tab) == "5 to 7"
  start_match(tab, 3, "Ruthless", "Blue")
  expect book_for(tab, "Ruthless") == ["Won 0 of 100", "2 Lost by 3"]
}

test "a game that was saved before there were matches is one game, and isn't entered" {
  set_time_limit(120s)
  tab = game_after([step(6, 5, 5), step(4, 6, 4)], setup: `{"knot":1,"opponent":"crafty"}`)
  expect turn(tab) == "Your turn, Turn 4 of 20" and tab.count(css(".match")) == 0
  play_by_hints(tab, turns: 9)
  expect totals(tab) == "9 to 7" and turn(tab) == "You win!, After turn 20"
  expect tab.is_visible("Next knot") and book_for(tab, "Crafty") == ["Won 0 of 100"]
}

test "an open form hears of another tab's result, and passes over one that can't be read" {
  tab = game_after([], setup: `{"knot":1,"opponent":"crafty","your_team":"blue"}`)
  tab.click("New game")
  tab.store(:unsent, `book/{"level":"crafty","knot":101,"margin":2}`, "")
  tab.store(:unsent, `book/{"level":"crafty","knot":7,"margin":2}`, "")
  expect tab.texts(css(".gallery header strong, .result")) == ["Won 1 of 100", "Won by 2"]
  expect tab.name_of(css("#knot-7 input")) == "Knot 7, Won by 2"
}
