import test_tabs { css, open_tab, wait }
import ./playing { call, choose, game_after, open_page, place_of, totals, turn }
import ./samples { step }

with test_tabs

test "a new game has the opponent, team and knot that were chosen, even after a reload" {
  tab = game_after([step(6, 5, 5)])
  tab.click("New game")
  choose(tab, "Playful")
  choose(tab, "Blue")
  tab.type("Knot, from 1 to 100", "3")
  tab.click("Join hands")
  tab.click("Give it up")
  tab.reload()
  expect tab.texts(css(".team h2")) == ["Blue · You", "Orange · Playful"]
  wait(3s)
  expect turn(tab) == "Your turn, Turn 1 of 20" and place_of(tab, 0) == "translate(400 200)"
}

test "a knot that doesn't exist can't be started, and canceling keeps the game" {
  tab = game_after([step(6, 5, 5)])
  tab.click("New game")
  choose(tab, "Ruthless")
  tab.type("Knot, from 1 to 100", each("", "0", "101", "huh"))
  expect tab.is_disabled("Join hands")
  tab.click("Cancel")
  wait(3s)
  expect turn(tab) == "Orange's turn, Turn 2 of 20" and totals(tab) == "6 to 8"
}

test "a new game drops the step that the page was thinking about" {
  tab = open_page()
  tab.click("New game")
  choose(tab, "Ruthless")
  tab.type("Knot, from 1 to 100", "1")
  tab.click("Join hands")
  wait(6s)
  expect turn(tab) == "Your turn, Turn 2 of 20" and call(tab).starts_with("Ruthless moved Ivo.")
}

test "the form suggests the next knot, with the same players" {
  (number, suggestion) = each((1, "2"), (99, "100"), (100, "1"))
  tab = game_after([], setup: `{"opponent":"playful","your_team":"blue","knot":` + "{number}}")
  tab.click("New game")
  tab.click("Join hands")
  expect tab.is_visible("Knot {suggestion}")
  expect tab.texts(css(".team h2")) == ["Blue · You", "Orange · Playful"]
}

test "the form suggests the kind being played, which is one game on a first visit" {
  tab = open_tab("/")
  for (suggested, chosen) in [("One game", "A match"), ("A match", "One game")] {
    tab.click("New game")
    expect tab.texts(css(".choice:has([name='kind']:checked) strong")) == [suggested]
    choose(tab, chosen)
    tab.click("Join hands")
    expect tab.count(css(".match")) == if chosen == "A match" { 1 } else { 0 }
  }
}
