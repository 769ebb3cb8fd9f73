// Starting another game in place of one that's unfinished.
import test_tabs { BrowserTab, css, wait }
import ./playing { middle_of, resume_on_phone, resume_record, standing, tap_spot, totals, turn }
import ./record { Record, Setup }
import ./samples { played_match }

with test_tabs

// The match by hints, at turn 19 of its second leg.
fn nearly_over() -> Record {
  Record {
    ..played_match(Setup { knot: 1, opponent: :playful }).rewound(39).record(),
    had_help: true,
  }
}

fn close_all(tab: BrowserTab) {
  while tab.count(css("dialog")) > 0 { tab.press("escape") }
}

fn expect_nearly_over(tab: BrowserTab) {
  for _ in 0..2 {
    expect turn(tab) == "Your last turn, Turn 19 of 20" and totals(tab) == "5 to 5"
    expect standing(tab) == "Second leg, You 10, Playful 12"
    tab.reload()
  }
}

test "pressing Enter on New game again and again leaves the match as it was" {
  set_time_limit(120s)
  tab = resume_record(nearly_over())
  tab.focus("New game")
  for _ in 0..each(2, 3, 6) {
    tab.press("enter")
    wait(600ms)
  }

  close_all(tab)
  expect_nearly_over(tab)
}

test "no key that opens the form gives the match up, however it's repeated" {
  set_time_limit(120s)
  (key, pause) = (each("enter", "space", "n"), each(0s, 3s))
  tab = resume_record(nearly_over())
  tab.focus("New game")
  for _ in 0..7 {
    tab.press(key)
    wait(pause)
  }

  close_all(tab)
  expect_nearly_over(tab)
}

test "slow taps on New game's spot leave the match as it was" {
  set_time_limit(120s)
  tab = resume_on_phone(nearly_over(), 390, 844)
  spot = middle_of(tab, "New game")
  for _ in 0..each(2, 3, 6) {
    tap_spot(tab, spot)
    wait(600ms)
  }

  close_all(tab)
  expect_nearly_over(tab)
}

// Scrolling can put New game at any height. Only a spot on the button that sends the form can get
// any further, so this tries that button from end to end.
test "in a window of any shape, repeated taps on the form's button never give the match up" {
  set_time_limit(240s)
  (width, height) = each((320, 300), (320, 568), (390, 844), (568, 320), (768, 1024), (1366, 650))
  tab = resume_on_phone(nearly_over(), width, height)
  for along in [0.05, 0.5, 0.95] {
    tab.press("n")
    box = tab.bounding_box("Join hands")
    for _ in 0..3 {
      wait(600ms)
      tap_spot(tab, (box.x + along * box.width, box.y + along * box.height))
    }

    close_all(tab)
    expect standing(tab) == "Second leg, You 10, Playful 12"
  }
}
