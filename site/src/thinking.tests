import json
import test_tabs { css, open_tab, wait }
import ./game { Game }
import ./opening
import ./playing { call, drag, game_after, open_page, place_of, totals, turn }
import ./setup { Setup }

with test_tabs

test "the page opens the game, and answers each of your steps once" {
  set_time_limit(120s)
  tab = open_page()
  expect tab.texts(css(".team h2")) == ["Blue · Crafty", "Orange · You"]
  wait(3s)
  expect call(tab) == "Crafty moved Gus. Blue falls from 8 to 6, and Orange falls from 9 to 8."
  drag(tab, (7, 2), (5, 2))
  expect call(tab) == "You moved Elsa. Orange falls from 8 to 7, and Blue rises from 6 to 7."
  wait(4s)
  expect turn(tab) == "Your turn, Turn 4 of 20" and totals(tab) == "4 to 6"
}

test "you can't step while the page is thinking" {
  set_time_limit(120s)
  tab = open_tab("/")
  drag(tab, (7, 2), (5, 2))
  expect turn(tab) == "Crafty is thinking…, Turn 1 of 20" and totals(tab) == "8 to 9"
}

test "the keys can't step or ask for a hint while the page is thinking" {
  tab = open_tab("/")
  tab.press_in(css("#person-4"), each("left", "enter", "h"))
  expect tab.count(css(".is-held")) == 0 and turn(tab) == "Crafty is thinking…, Turn 1 of 20"
}

test "the page plays at the level that was chosen" {
  set_time_limit(120s)
  fresh = Game(opening.tie(1))
  choices = Level.all.filter_map(level => choose(fresh, level))
  expect Set.of(choices).size == 3
  level = Level.all[each(0..3)]
  tab = game_after([], setup: json.encode(Setup { knot: 1, opponent: level }))
  wait(2s)
  (person, to) = (choices[Int(level)].person, choices[Int(level)].to)
  expect place_of(tab, person) == "translate({to.x * 100} {to.y * 100})"
}
