// Pressing "Second leg" or "Next knot" again, which must never give help or cost a star.
import test_tabs { BoundingBox, css, wait }
import ./playing { middle_of, news, play_by_hand, resume, standing, tap_spot, totals, turn }
import ./samples { first_leg_end, match_at, match_end, second_leg_start }

with test_tabs

test "a double click on Second leg doesn't ask for a hint" {
  set_time_limit(120s)
  tab = resume(match_at(first_leg_end))
  tab.double_click("Second leg")
  expect turn(tab) == "Your turn, Turn 1 of 20"
}

test "a slow second tap on Second leg gives no hint, and the star is still earned" {
  set_time_limit(240s)
  tab = resume(match_at(first_leg_end), phone: (390, 844))
  expect totals(tab) == "7 to 5"
  spot = middle_of(tab, "Second leg")
  tap_spot(tab, spot)
  wait(each(600ms, 3s))
  tap_spot(tab, spot)
  expect turn(tab) == "Your turn, Turn 1 of 20" and tab.count(css(".hinted, dialog")) == 0
  play_by_hand(tab, second_leg_start)
  expect standing(tab) == "Second leg, You 11, Playful 12"
  expect news(tab) == "A new best, and you've earned a star!"
}

test "a slow second tap on Next knot gives no hint" {
  set_time_limit(120s)
  tab = resume(match_at(match_end), phone: (390, 844))
  spot = middle_of(tab, "Next knot")
  tap_spot(tab, spot)
  wait(3s)
  tap_spot(tab, spot)
  expect tab.is_visible("Knot 2") and turn(tab) == "Your turn, Turn 2 of 20"
}

// The words above the buttons change, and the page may scroll as it gets shorter. So a button is
// only safe from a second tap if it's off to one side, at whatever height.
test "in a window of any shape, no button comes where Second leg or Next knot was, or in line" {
  set_time_limit(240s)
  (moment, onward) = each((first_leg_end, "Second leg"), (match_end, "Next knot"))
  windows = [(320, 300), (360, 640), (390, 844), (568, 320), (844, 390), (768, 1024), (1366, 650)]
  tab = resume(match_at(moment))
  spots = windows.map(((width, height)) => {
    tab.resize(width, height)
    tab.bounding_box(onward)
  })

  tab.click(onward)
  wait(3s)
  for at, (width, height) in windows {
    tab.resize(width, height)
    for button in tab.bounding_boxes(css(".panel button")) {
      expect not button.overlaps(BoundingBox { ..spots[at], y: button.y })
    }
  }
}

test "pressing a key again and again on Second leg or Next knot gives no help" {
  set_time_limit(120s)
  (moment, onward, after) = each((first_leg_end, "Second leg", 1), (match_end, "Next knot", 2))
  key = each("enter", "space")
  tab = resume(match_at(moment))
  tab.focus(onward)
  for _ in 0..4 {
    tab.press(key)
    wait(3s)
    expect turn(tab) == "Your turn, Turn {after} of 20"
  }
}
