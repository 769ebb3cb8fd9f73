// Saving in one tab. tabs.tests has what happens across several.
import test_tabs { open_tab, wait }
import ./playing { game_after, open_save, place_of, totals, turn }
import ./samples { step }

with test_tabs

test "a saved game is played up to its first illegal step" {
  tab = game_after([step(1, 6, 3), step(1, 6, 2), step(8, 0, 8)])
  expect place_of(tab, 1) == "translate(600 300)" and place_of(tab, 8) == "translate(0 700)"
}

test "a save that can't be read gives a fresh game" {
  tab = open_save(`{"setup":{"knot":0}}`)
  expect totals(tab) == "8 to 9"
}

test "the game goes on when it can't be saved" {
  tab = open_tab("/")
  tab.set_storage_full(true)
  wait(3s)
  expect turn(tab) == "Your turn, Turn 2 of 20"
  expect tab.screen().lines().count(line => line.contains("couldn't be saved")) == 1
}
