import test_tabs { css, wait }
import ./cast
import ./playing { call, click_dot, drag, game_after, hover, place_of, totals, turn }
import ./samples { step }

with test_tabs

test "dragging someone takes a step and passes the turn" {
  set_time_limit(120s)
  tab = game_after([])
  expect turn(tab) == "Blue's turn, Turn 1 of 20"
  drag(tab, (0, 5), (2, 6))
  expect place_of(tab, 11) == "translate(200 600)" and totals(tab) == "6 to 8"
  expect call(tab) == "Blue moved Lola. Blue falls from 8 to 6, and Orange falls from 9 to 8."
  expect turn(tab) == "Orange's turn, Turn 2 of 20"
  tab.reload()
  expect totals(tab) == "6 to 8" and turn(tab) == "Orange's turn, Turn 2 of 20"
}

test "two clicks take a step, and hovering in between only previews it" {
  set_time_limit(120s)
  tab = game_after([])
  click_dot(tab, (7, 2))
  expect call(tab) == "Take Elsa to one of the ringed dots."
  hover(tab, (5, 2))
  expect call(tab) == "If Elsa steps here, Blue rises from 8 to 9, and Orange falls from 9 to 8."
  wait(1s)
  expect tab.texts(css(".change")) == ["+1", "−1"] and tab.count(css(".mark .burst.blue")) == 4
  hover(tab, (0, 0))
  expect totals(tab) == "8 to 9" and tab.count(css(".change")) == 0
  click_dot(tab, (5, 2))
  expect totals(tab) == "9 to 8" and turn(tab) == "Orange's turn, Turn 2 of 20"
}

test "the ringed dots are the ones that can be stepped to" {
  set_time_limit(120s)

  // Ivo must stay within five dots of Hana, off Lola's blue arms, and clear of the dot (1, 5),
  // which is on her orange ones.
  tab = game_after([])
  click_dot(tab, (0, 7))
  expect tab.count(css(".target")) == 6
  for x in [100, 200] {
    for y in [600, 700, 800] { expect tab.count(css(".target[cx='{x}'][cy='{y}']")) == 1 }
  }
}

test "a refused step says why, and costs no turn" {
  set_time_limit(120s)
  (from, to, reason) = each(
    ((0, 7), (3, 7), "That's too far. Ivo can only step one arm's length."),
    ((0, 7), (0, 8), "Hana and Ivo couldn't reach each other, and hands never let go."),
    ((0, 7), (1, 5), "That would put Ivo on the arms of Lola and Ada."),
    ((5, 7), (4, 6), "That would put Ada on the arms of Gus and Hana."),
    ((3, 4), (4, 5), "Ada is already standing there."),
  )
  tab = game_after([])
  drag(tab, from, to)
  expect call(tab) == reason
  named = cast.Guest.all.map(guest => guest.title).filter(name => reason.contains(name))
  expect tab.texts(css(".name")).sorted().join(" ") == named.join(" ")
  expect turn(tab) == "Blue's turn, Turn 1 of 20" and totals(tab) == "8 to 9"
}

test "whoever has just moved can't be picked up" {
  set_time_limit(120s)
  tab = game_after([step(1, 6, 3)])
  drag(tab, (6, 3), (6, 1))
  expect call(tab) == "Ben has just moved, and sits this turn out. Pick someone else."
  expect place_of(tab, 1) == "translate(600 300)"
}

test "a second click, or a drag back to the start, puts someone down" {
  set_time_limit(120s)
  tab = game_after([])
  click_dot(tab, (7, 2))
  click_dot(tab, (7, 2))
  expect tab.count(css(".target")) == 0
  tab.pointer_down()
  hover(tab, (5, 2))
  expect tab.count(css(".target")) > 0
  hover(tab, (7, 2))
  tab.pointer_up()
  expect tab.count(css(".target")) == 0 and turn(tab) == "Blue's turn, Turn 1 of 20"
}

test "a drag that ends off the floor takes no step" {
  set_time_limit(120s)
  tab = game_after([])
  drag(tab, (7, 2), (9, 2))
  expect place_of(tab, 4) == "translate(700 200)" and turn(tab) == "Blue's turn, Turn 1 of 20"
}

test "an interrupted touch takes no step" {
  set_time_limit(120s)
  tab = game_after([])
  tab.finger_down(css(".board"), 700.0, 200.0)
  tab.finger_move(css(".board"), 500.0, 200.0)
  expect totals(tab) == "9 to 8"
  tab.cancel_touch()
  expect totals(tab) == "8 to 9" and turn(tab) == "Blue's turn, Turn 1 of 20"
}

test "a tap on someone's chin only picks them up, though the finger slips a little" {
  set_time_limit(120s)
  tab = game_after([])
  tab.finger_down(css(".board"), 700.0, 240.0)
  tab.finger_move(css(".board"), 700.0, 253.0)
  tab.finger_up()
  expect turn(tab) == "Blue's turn, Turn 1 of 20"
  expect call(tab) == "Take Elsa to one of the ringed dots."
}

test "a tap that slips toward any other dot does what a still one does" {
  set_time_limit(120s)
  tab = game_after([])
  for (x, y) in [(1, 0), (1, 1), (0, 1), (-1, 1), (-1, 0), (-1, -1), (0, -1), (1, -1)] {
    // The taps pick Elsa up, put her down, pick her up again and take her two dots to the left.
    for (column, held, stands_in) in [(7, 1, 7), (7, 0, 7), (7, 1, 7), (5, 0, 5)] {
      tab.point_at(css(".board"), F64(column * 100 + 40 * x), F64(200 + 40 * y))
      tab.pointer_down()
      tab.point_at(css(".board"), F64(column * 100 + 58 * x), F64(200 + 58 * y))
      tab.pointer_up()
      expect tab.name_of(css("#person-4")).starts_with("Elsa, column {stands_in + 1}, row 3,")
      expect tab.count(css(".is-held")) == held and tab.count(css(".objection")) == 0
    }

    tab.press("u")
  }
}

test "a short drag, from someone's chin to the edge of the next ring, is still a step" {
  set_time_limit(120s)
  tab = game_after([])
  tab.finger_down(css(".board"), 700.0, 240.0)
  tab.finger_move(css(".board"), 700.0, 286.0)
  tab.finger_up()
  expect place_of(tab, 4) == "translate(700 300)" and turn(tab) == "Orange's turn, Turn 2 of 20"
}

test "a second finger doesn't disturb a drag" {
  set_time_limit(120s)
  tab = game_after([])
  tab.finger_down(css(".board"), 700.0, 200.0)
  tab.finger_move(css(".board"), 500.0, 200.0)
  tab.finger_down(css(".board"), 0.0, 500.0, finger: 2)
  tab.finger_move(css(".board"), 200.0, 600.0, finger: 2)
  tab.finger_up(finger: 2)
  expect turn(tab) == "Blue's turn, Turn 1 of 20"
  tab.finger_up()
  expect place_of(tab, 4) == "translate(500 200)" and place_of(tab, 11) == "translate(0 500)"
}

test "the arrow keys aim within a step's reach, and Enter takes the step" {
  tab = game_after([])
  tab.focus("Elsa, column 8, row 3, orange arm to Dev, blue arm to Femi")
  for key in ["left", "left", "left", "up", "down"] { tab.press(key) }
  expect totals(tab) == "9 to 8" and turn(tab) == "Blue's turn, Turn 1 of 20"
  tab.press("enter")
  expect place_of(tab, 4) == "translate(500 200)" and turn(tab) == "Orange's turn, Turn 2 of 20"
  tab.press("right")
  tab.press("enter")
  expect call(tab) == "Elsa has just moved, and sits this turn out. Pick someone else."
}

test "a second Enter puts someone down, and the browser's own shortcuts pick nobody up" {
  tab = game_after([])
  tab.press_in(css("#person-4"), "enter")
  expect tab.count(css(".is-held")) == 1
  tab.press("enter")
  expect tab.count(css(".is-held")) == 0
  for key in ["ctrl+up", "alt+up", "meta+up"] { tab.press(key) }
  expect tab.count(css(".is-held")) == 0 and turn(tab) == "Blue's turn, Turn 1 of 20"
}
