// Stars, which are for matches that are won with no help.
import test_tabs { BoundingBox, css, wait }
import ./playing {
  book_for, middle_of, news, open_page, play_by_hand, play_by_hints, resume, standing, starred,
  start_match, tap_spot, totals, turn, unstarred,
}
import ./record { Setup }
import ./samples {
  first_leg_end, match_at, match_end, second_leg_start, your_last_turn, your_last_turn_as_orange,
  your_last_turn_but_one,
}

with test_tabs

test "a win by hand earns a star, which a later win by hints leaves" {
  set_time_limit(240s)
  tab = open_page()
  start_match(tab, 1, "Playful", "Orange")

  // These do nothing while the page is thinking, so they're no help.
  tab.press("h")
  tab.press("u")
  play_by_hand(tab, 0)
  expect news(tab) == "A new best, and you've earned a star!"
  expect book_for(tab, "Playful") == starred and book_for(tab, "Crafty") == ["Won 0 of 100"]
  expect book_for(tab, "A friend") == []
  start_match(tab, 1, "Playful", "Orange")
  play_by_hints(tab)
  tab.click("Second leg")
  play_by_hints(tab)
  expect turn(tab) == "You win!, After turn 20" and book_for(tab, "Playful") == starred
  expect news(tab) == ""
}

test "one hint in the first leg costs the star, even after a reload or in a new tab" {
  set_time_limit(240s)
  var tab = resume(match_at(your_last_turn_as_orange))
  tab.click("Hint")
  tab.press("escape")
  if each(false, true) {
    tab.reload()
  } else {
    tab.close()
    tab = open_page()
  }

  play_by_hand(tab, your_last_turn_as_orange)
  expect book_for(tab, "Playful") == unstarred
}

test "one step that's undone and taken again costs the star" {
  set_time_limit(240s)
  moment = each(your_last_turn_as_orange, your_last_turn_but_one)
  tab = resume(match_at(moment))
  play_by_hand(tab, moment, to: moment + 1)
  tab.click("Undo")
  tab.reload()
  play_by_hand(tab, moment)
  expect book_for(tab, "Playful") == unstarred
}

test "a star can come from a narrower win than the best" {
  set_time_limit(120s)
  tab = resume(match_at(your_last_turn))
  tab.store(:unsent, `book/{"level":"playful","knot":1,"margin":4}`, "")
  play_by_hand(tab, your_last_turn)
  expect news(tab) == "You've earned this knot's star!"
  tab.click("New game")
  expect tab.name_of(css("#knot-1 input")) == "Knot 1, Won by 4, with a star"
}

test "a dead heat earns no star" {
  set_time_limit(120s)
  tab = resume(match_at(match_end - 1, setup: Setup { knot: 1, opponent: :crafty }))
  wait(3s)
  expect book_for(tab, "Crafty") == ["Won 0 of 100", "1 Drawn"]
}

test "a double click on Second leg doesn't ask for a hint" {
  set_time_limit(120s)
  tab = resume(match_at(first_leg_end))
  tab.double_click("Second leg")
  expect turn(tab) == "Your turn, Turn 1 of 20"
}

test "a slow second tap on Second leg gives no hint, and the star is still earned" {
  set_time_limit(240s)
  tab = resume(match_at(first_leg_end), phone: (390, 844))
  expect totals(tab) == "7 to 5"
  spot = middle_of(tab, "Second leg")
  tap_spot(tab, spot)
  wait(each(600ms, 3s))
  tap_spot(tab, spot)
  expect turn(tab) == "Your turn, Turn 1 of 20" and tab.count(css(".hinted, dialog")) == 0
  play_by_hand(tab, second_leg_start)
  expect standing(tab) == "Second leg, You 11, Playful 12"
  expect news(tab) == "A new best, and you've earned a star!"
}

test "a slow second tap on Next knot gives no hint" {
  set_time_limit(120s)
  tab = resume(match_at(match_end), phone: (390, 844))
  spot = middle_of(tab, "Next knot")
  tap_spot(tab, spot)
  wait(3s)
  tap_spot(tab, spot)
  expect tab.is_visible("Knot 2") and turn(tab) == "Your turn, Turn 2 of 20"
}

// The words above the buttons change, and the page may scroll as it gets shorter. So a button is
// only safe from a second tap if it's off to one side, at whatever height.
test "in a window of any shape, no button comes where Second leg or Next knot was, or in line" {
  set_time_limit(240s)
  (moment, onward) = each((first_leg_end, "Second leg"), (match_end, "Next knot"))
  windows = [(320, 300), (360, 640), (390, 844), (568, 320), (844, 390), (768, 1024), (1366, 650)]
  tab = resume(match_at(moment))
  spots = windows.map(((width, height)) => {
    tab.resize(width, height)
    tab.bounding_box(onward)
  })

  tab.click(onward)
  wait(3s)
  for at, (width, height) in windows {
    tab.resize(width, height)
    for button in tab.bounding_boxes(css(".panel button")) {
      expect not button.overlaps(BoundingBox { ..spots[at], y: button.y })
    }
  }
}

test "pressing a key again and again on Second leg or Next knot gives no help" {
  set_time_limit(120s)
  (moment, onward, after) = each((first_leg_end, "Second leg", 1), (match_end, "Next knot", 2))
  key = each("enter", "space")
  tab = resume(match_at(moment))
  tab.focus(onward)
  for _ in 0..4 {
    tab.press(key)
    wait(3s)
    expect turn(tab) == "Your turn, Turn {after} of 20"
  }
}
