import test_tabs { css }
import ./playing { call, game_after, open_page, place_of, play_by_hints, totals, turn }
import ./samples { nineteen_steps, play_out, step }

with test_tabs

test "the last step decides the game" {
  (last, verdict, counts) = each(
    (step(1, 4, 4), "Orange wins!", "Blue ends with 7 crossings, and Orange with 5."),
    (step(8, 0, 8), "Blue wins!", "Blue ends with 6 crossings, and Orange with 7."),
    (step(4, 8, 2), "A dead heat!", "Blue ends with 6 crossings, and Orange with 6."),
  )
  tab = game_after(nineteen_steps() + [last])
  expect turn(tab) == "{verdict}, After turn 20" and call(tab) == counts
}

test "nobody can step once the game is over, but its last step can be undone" {
  tab = game_after(nineteen_steps() + [step(1, 4, 4)])
  tab.press_in(css("#person-8"), "down")
  tab.press("enter")
  tab.press("h")
  expect place_of(tab, 8) == "translate(0 700)" and tab.count(css(".target")) == 0
  tab.click("Undo")
  expect turn(tab) == "Orange's last turn, Turn 20 of 20"
}

test "after knot 100, the next knot is knot 1" {
  set_time_limit(120s)
  finished = play_out(100, :playful, :playful)
  tab = game_after(finished.turns.map(played => played.step), setup: `{"knot":100}`)
  expect tab.is_visible("Knot 100")
  tab.click("Next knot")
  expect tab.is_visible("Knot 1") and place_of(tab, 1) == "translate(600 100)"
  expect turn(tab) == "Blue's turn, Turn 1 of 20"
}

test "a whole game against the page ends after ten steps of yours" {
  set_time_limit(120s)
  tab = open_page()
  play_by_hints(tab)
  expect totals(tab) == "9 to 7" and turn(tab) == "You win!, After turn 20"
  expect tab.count(css(".finale i")) > 0
}

test "the page's win is announced by name, with no confetti" {
  tab = game_after(nineteen_steps(), setup: `{"knot":1,"opponent":"ruthless","your_team":"blue"}`)
  expect turn(tab) == "Ruthless wins!, After turn 20"
  expect tab.count(css(".finale.orange")) == 1 and tab.count(css(".finale i")) == 0
}
