import test_tabs { css }
import ./knot { Step }
import ./playing { call, game_after, open_page, place_of, play_by_hints, totals, turn }
import ./samples { play_out, step }

with test_tabs

// These leave Blue with 6 crossings and Orange with 7.
fn nineteen_steps() -> List<Step> {
  [
    step(1, 5, 1), step(4, 5, 3), step(5, 7, 2), step(1, 6, 2), step(4, 6, 3), step(5, 8, 4),
    step(0, 5, 5), step(5, 6, 5), step(4, 8, 4), step(0, 3, 5), step(5, 8, 5), step(2, 7, 3),
    step(1, 5, 4), step(0, 1, 5), step(1, 3, 5), step(2, 6, 5), step(1, 2, 4), step(7, 3, 7),
    step(5, 8, 3),
  ]
}

test "the last step decides the game" {
  (last, verdict, counts) = each(
    (step(1, 4, 4), "Orange wins!", "Blue ends with 7 crossings, and Orange with 5."),
    (step(8, 0, 8), "Blue wins!", "Blue ends with 6 crossings, and Orange with 7."),
    (step(4, 8, 2), "A dead heat!", "Blue ends with 6 crossings, and Orange with 6."),
  )
  tab = game_after(nineteen_steps() + [last])
  expect turn(tab) == "{verdict}, After turn 20" and call(tab) == counts
}

test "nobody can step once the game is over, but its last step can be undone" {
  tab = game_after(nineteen_steps() + [step(1, 4, 4)])
  tab.press_in(css("#person-8"), "down")
  tab.press("enter")
  tab.press("h")
  expect place_of(tab, 8) == "translate(0 700)" and tab.count(css(".target")) == 0
  tab.click("Undo")
  expect turn(tab) == "Orange's last turn, Turn 20 of 20"
}

test "a finished game can be looked back over, and the next one starts afresh" {
  tab = game_after(nineteen_steps() + [step(1, 4, 4)])
  tab.type("Look back", "2")
  expect turn(tab) == "Looking back, After turn 2" and totals(tab) == "10 to 9"
  expect call(tab) == "Orange moved Elsa. Orange stays at 9, and Blue rises from 8 to 10."
  expect place_of(tab, 4) == "translate(500 300)" and tab.count(css(".change")) == 0
  tab.click("Next knot")
  expect tab.is_visible("Knot 2")
  for _ in 0..3 {
    tab.press("h")
    tab.press("enter")
  }

  expect turn(tab) == "Orange's turn, Turn 4 of 20"
}

test "looking back moves the chart's markers, and changes neither the save nor what Undo undoes" {
  tab = game_after(nineteen_steps() + [step(1, 4, 4)])
  tab.type("Look back", "2")
  expect tab.count(css(".line.blue circle[cx='34']")) == 1 and tab.count(css(".played")) == 2
  marker = tab.attribute(css(".line.blue circle"), "cy") else panic("a circle has a height")
  expect tab.count(css(".line.blue polyline[points*=' 34,{marker} ']")) == 1
  if each(false, true) { tab.reload() }
  tab.click("Undo")
  expect turn(tab) == "Orange's last turn, Turn 20 of 20" and totals(tab) == "6 to 7"
}

test "after knot 100, the next knot is knot 1" {
  set_time_limit(120s)
  finished = play_out(100, :playful, :playful)
  tab = game_after(finished.turns.map(played => played.step), setup: `{"knot":100}`)
  expect tab.is_visible("Knot 100")
  tab.click("Next knot")
  expect tab.is_visible("Knot 1") and place_of(tab, 1) == "translate(600 100)"
  expect turn(tab) == "Blue's turn, Turn 1 of 20"
}

test "a whole game against the page ends after ten steps of yours" {
  set_time_limit(120s)
  tab = open_page()
  play_by_hints(tab)
  expect totals(tab) == "9 to 7" and turn(tab) == "You win!, After turn 20"
  expect tab.count(css(".finale i")) > 0
}

test "the page's win is announced by name, with no confetti" {
  tab = game_after(nineteen_steps(), setup: `{"knot":1,"opponent":"ruthless","your_team":"blue"}`)
  expect turn(tab) == "Ruthless wins!, After turn 20"
  expect tab.count(css(".finale.orange")) == 1 and tab.count(css(".finale i")) == 0
}

test "Orange's banner stays orange when you look back at Blue's turn" {
  tab = game_after(nineteen_steps() + [step(1, 4, 4)])
  tab.type("Look back", "2")
  expect tab.attribute(css(".finale"), "class") == "finale orange"
}

test "the banner has the outcome's color, whichever turn is being shown" {
  (last, color) = each((step(1, 4, 4), "orange"), (step(8, 0, 8), "blue"), (step(4, 8, 2), "level"))
  tab = game_after(nineteen_steps() + [last])
  for played in 0..=20 {
    tab.type("Look back", "{played}")
    expect tab.attribute(css(".finale"), "class") == "finale {color}"
  }
}
