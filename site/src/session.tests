import test_tabs { css, open_blank_tab }
import ./playing { place_of, resume, totals }
import ./samples { step }

with test_tabs

test "the score adds each team's own crossings to the shared ones" {
  tab = resume([])
  expect totals(tab) == "8 to 9"
  expect tab.texts(css(".team li")) == ["3 all blue", "5 shared", "4 all orange", "5 shared"]
}

test "a saved game is played up to its first illegal step" {
  tab = resume([step(1, 6, 3), step(1, 6, 2), step(8, 0, 8)])
  expect place_of(tab, 1) == "translate(600 300)" and place_of(tab, 8) == "translate(0 700)"
}

test "a save that can't be read gives a fresh game" {
  tab = open_blank_tab()
  tab.store(:local, "game", `{"setup":{"knot":0}}`)
  tab.visit("/")
  expect totals(tab) == "8 to 9"
}
