// Starting another game in place of one that's unfinished.
import test_tabs { BrowserTab, css, wait }
import ./playing {
  book_for, call, game_after, middle_of, open_page, play_by_hints, resume, standing, start_match,
  take_step, tap_spot, totals, turn, unstarred,
}
import ./record { record_of }
import ./samples {
  against_playful, first_leg_end, nearly_over, played_game, played_match, second_leg_start, step,
}
import ./setup { Setup }

with test_tabs

fn close_all(tab: BrowserTab) {
  while tab.count(css("dialog")) > 0 { tab.press("escape") }
}

fn expect_nearly_over(tab: BrowserTab) {
  for _ in 0..2 {
    expect turn(tab) == "Your last turn, Turn 19 of 20" and totals(tab) == "5 to 5"
    expect standing(tab) == "Second leg, You 10, Playful 12"
    tab.reload()
  }
}

test "the question says what will be lost, and declining or Escape leaves it as it was" {
  set_time_limit(120s)
  tab = resume(nearly_over())
  tab.click("New game")
  tab.click("Join hands")
  expect tab.has_text(css("dialog"), "Give up this match?")
  expect tab.has_text(css("dialog"), "it will be lost")
  if each(false, true) { tab.press("escape") } else { tab.click("Keep playing") }
  expect tab.count(css("dialog")) == 0
  expect_nearly_over(tab)
}

test "giving the match up begins the next knot" {
  set_time_limit(120s)
  tab = resume(nearly_over())
  for button in ["New game", "Join hands", "Give it up"] { tab.click(button) }
  expect tab.is_visible("Knot 2") and standing(tab) == "First leg, You 9, Playful 8"
}

test "it asks just when a person has stepped in a game or a match that's unfinished" {
  set_time_limit(120s)
  whole = played_match(against_playful)
  friends = played_game(Setup { knot: 1 })
  (duel, question) = each(
    (whole.rewound(0), ""),
    (whole.rewound(1), ""),
    (whole.rewound(2), "Give up this match?"),
    (whole.rewound(first_leg_end), "Give up this match?"),
    (whole.rewound(second_leg_start), "Give up this match?"),
    (whole, ""),
    (friends.rewound(0), ""),
    (friends.rewound(1), "Give up this game?"),
    (friends, ""),
  )
  tab = resume(record_of(duel))
  if tab.is_visible("Look back") { tab.type("Look back", "1") }
  tab.click("New game")
  tab.click("Join hands")
  expect tab.texts(css("dialog h2")).join("") == question
  expect tab.is_visible("Knot 2") == question.is_empty()
}

test "pressing Enter on New game again and again leaves the match as it was" {
  set_time_limit(120s)
  tab = resume(nearly_over())
  tab.focus("New game")
  for _ in 0..each(2, 3, 6) {
    tab.press("enter")
    wait(600ms)
  }

  close_all(tab)
  expect_nearly_over(tab)
}

test "no key that opens the form gives the match up, however it's repeated" {
  set_time_limit(120s)
  (key, pause) = (each("enter", "space", "n"), each(0s, 3s))
  tab = resume(nearly_over())
  tab.focus("New game")
  for _ in 0..7 {
    tab.press(key)
    wait(pause)
  }

  close_all(tab)
  expect_nearly_over(tab)
}

test "slow taps on New game's spot leave the match as it was" {
  set_time_limit(120s)
  tab = resume(nearly_over(), phone: (390, 844))
  spot = middle_of(tab, "New game")
  for _ in 0..each(2, 3, 6) {
    tap_spot(tab, spot)
    wait(600ms)
  }

  close_all(tab)
  expect_nearly_over(tab)
}

// Scrolling can put New game at any height. Only a spot on the button that sends the form can get
// any further, so this tries that button from end to end.
test "in a window of any shape, repeated taps on the form's button never give the match up" {
  set_time_limit(240s)
  (width, height) = each((320, 300), (320, 568), (390, 844), (568, 320), (768, 1024), (1366, 650))
  tab = resume(nearly_over(), phone: (width, height))
  for along in [0.05, 0.5, 0.95] {
    tab.press("n")
    box = tab.bounding_box("Join hands")
    for _ in 0..3 {
      wait(600ms)
      tap_spot(tab, (box.x + along * box.width, box.y + along * box.height))
    }

    close_all(tab)
    expect standing(tab) == "Second leg, You 10, Playful 12"
  }
}

test "a game whose only step was undone is replaced with no question" {
  tab = game_after([])
  take_step(tab, step(6, 5, 5))
  expect totals(tab) == "6 to 8"
  for button in ["Undo", "New game", "Join hands"] { tab.click(button) }
  expect tab.count(css("dialog")) == 0 and tab.is_visible("Knot 2") and totals(tab) == "8 to 9"
}

test "the page takes its turn behind the question, where the keys do nothing" {
  set_time_limit(120s)
  tab = open_page()
  wait(3s)
  expect call(tab).starts_with("Crafty moved Gus.")
  take_step(tab, step(4, 5, 2))
  expect totals(tab) == "7 to 7" and turn(tab) == "Crafty is thinking…, Turn 3 of 20"
  for key in ["n", "enter"] { tab.press(key) }
  expect tab.texts(css("dialog h2")) == ["Give up this game?"]
  wait(3s)
  for key in ["u", "h"] { tab.press(key) }
  tab.click("Keep playing")
  expect turn(tab) == "Your turn, Turn 4 of 20" and totals(tab) == "4 to 6"
  expect tab.count(css(".hinted, dialog")) == 0
}

test "a finished match is under way again after Undo, and giving it up leaves its result" {
  set_time_limit(240s)
  tab = open_page()
  start_match(tab, 1, "Playful", "Orange")
  play_by_hints(tab)
  tab.click("Second leg")
  play_by_hints(tab)
  expect totals(tab) == "6 to 5" and tab.is_disabled("Hint")
  tab.click("Undo")
  expect turn(tab) == "Your last turn, Turn 19 of 20" and totals(tab) == "5 to 5"
  for button in ["New game", "Join hands"] { tab.click(button) }
  expect tab.texts(css("dialog h2")) == ["Give up this match?"]
  tab.click("Give it up")
  expect tab.is_visible("Knot 2") and book_for(tab, "Playful") == unstarred
}
