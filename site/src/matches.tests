// Matches, as they're played on the page.
import test_tabs { css, wait }
import ./playing {
  book_for, call, open_page, play_by_hints, resume, standing, start_match, take_step, teams, totals,
  turn,
}
import ./record { Record, record_of }
import ./samples { match_at, match_end, played_match, step }
import ./setup { Setup }

with test_tabs

test "a match waits between its legs, swaps the teams, and can end in a dead heat" {
  set_time_limit(120s)
  tab = open_page()
  start_match(tab, 1, "Crafty", "Orange")
  expect standing(tab) == "First leg, You 9, Crafty 8"
  play_by_hints(tab)
  for _ in 0..2 {
    expect totals(tab) == "9 to 7" and standing(tab) == "First leg, You 7, Crafty 9"
    expect turn(tab) == "The first leg is over, After turn 20"
    expect call(tab) == "Blue ends with 9 crossings, and Orange with 7."
    expect tab.count(css(".finale, .is-lit, .is-dancing")) == 0 and not tab.is_visible("Next knot")
    expect book_for(tab, "Crafty") == ["Won 0 of 100"]
    tab.reload()
    wait(5s)
  }

  tab.click("Second leg")
  expect teams(tab) == "Blue · You, Orange · Crafty" and turn(tab) == "Your turn, Turn 1 of 20"
  expect totals(tab) == "8 to 9" and standing(tab) == "Second leg, You 15, Crafty 18"
  expect tab.is_disabled("Undo")
  tab.click("Hint")
  expect turn(tab) == "Hint: move Gus, Turn 1 of 20"
  expect tab.count(css(".hinted[cx='500'][cy='500']")) == 1
  expect standing(tab) == "Second leg, You 13, Crafty 17"
  play_by_hints(tab)
  expect totals(tab) == "9 to 7" and standing(tab) == "Second leg, You 16, Crafty 16"
  expect turn(tab) == "A dead heat!, After turn 20"
  expect tab.count(css(".finale.level")) == 1 and tab.count(css(".finale i")) == 0
  expect book_for(tab, "Crafty") == ["Won 0 of 100", "1 Drawn"]
}

test "the verdict, banner and confetti go to the match's winner, who lost the second leg" {
  set_time_limit(120s)
  tab = resume(match_at(match_end))
  expect totals(tab) == "6 to 5" and standing(tab) == "Second leg, You 11, Playful 12"
  expect turn(tab) == "You win!, After turn 20" and tab.texts(css(".is-lit h2")) == ["Blue · You"]
  expect call(tab)
    == "Blue ends with 6 crossings, and Orange with 5. The totals are 11 for you and 12 for Playful."
  expect tab.texts(css(".finale.blue p")) == ["You win!"] and tab.count(css(".finale i")) > 0
}

test "the next match has the teams as this one began" {
  set_time_limit(120s)
  tab = resume(match_at(match_end))
  tab.type("Look back", each("3", "{match_end}"))
  if each(false, true) {
    tab.click("Next knot")
  } else {
    tab.click("New game")
    tab.click("Join hands")
  }

  expect tab.is_visible("Knot 2") and teams(tab) == "Blue · Playful, Orange · You"
  expect standing(tab) == "First leg, You 9, Playful 8"
}

test "a finished match can be undone and lost" {
  set_time_limit(120s)
  tab = resume(match_at(match_end))
  tab.click("Undo")
  expect turn(tab) == "Your last turn, Turn 19 of 20" and tab.count(css(".finale")) == 0
  take_step(tab, step(6, 5, 3))
  wait(3s)
  expect totals(tab) == "8 to 4" and standing(tab) == "Second leg, You 13, Playful 11"
  expect turn(tab) == "Playful wins!, After turn 20" and tab.count(css(".finale i")) == 0
}

test "two friends are Player 1 and Player 2" {
  set_time_limit(120s)
  first = record_of(played_match(Setup { knot: 1, opponent: :crafty })).steps
  tab = resume(Record { setup: Setup { knot: 1, is_match: true }, steps: first })
  expect teams(tab) == "Blue · Player 1, Orange · Player 2"
  expect standing(tab) == "First leg, Player 1 9, Player 2 7"
  tab.click("Second leg")
  expect teams(tab) == "Blue · Player 2, Orange · Player 1"
  expect turn(tab) == "Player 2's turn, Turn 1 of 20"
  for taken in match_at(match_end).second_leg else [] { take_step(tab, taken) }
  expect totals(tab) == "6 to 5" and standing(tab) == "Second leg, Player 1 14, Player 2 13"
  expect turn(tab) == "Player 2 wins!, After turn 20" and tab.count(css(".finale.blue i")) > 0
  expect tab.stored_keys(:unsent) == []
}

test "two friends who play alike draw their match, and knot 1 follows knot 100" {
  set_time_limit(240s)
  tab = resume(Record { setup: Setup { knot: 100, is_match: true } })
  play_by_hints(tab, turns: 20)
  expect totals(tab) == "6 to 5"
  tab.click("Second leg")
  play_by_hints(tab, turns: 20)
  expect totals(tab) == "6 to 5" and turn(tab) == "A dead heat!, After turn 20"
  expect standing(tab) == "Second leg, Player 1 11, Player 2 11"
  tab.click("Next knot")
  expect tab.count(css("dialog")) == 0 and tab.is_visible("Knot 1")
  expect turn(tab) == "Player 1's turn, Turn 1 of 20"
  expect standing(tab) == "First leg, Player 1 8, Player 2 9"
}
