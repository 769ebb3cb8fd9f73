import test_tabs { BrowserTab, css, wait }
import ./playing { call, click_dot, game_after, hover, open_page, place_of, totals, turn }
import ./samples { step }

with test_tabs

fn hold(tab: BrowserTab, key: Str, repeats: Size) {
  tab.key_down(key)
  for _ in 0..repeats { tab.key_repeat(key) }
  tab.key_up(key)
}

test "a hint rings a good step, and leaves you to take it" {
  set_time_limit(120s)
  tab = game_after([])
  tab.click("Hint")
  expect tab.count(css(".hinted[cx='500'][cy='500']")) == 1
  expect turn(tab) == "Hint: move Gus, Turn 1 of 20"
  click_dot(tab, (5, 5))
  expect place_of(tab, 6) == "translate(500 500)" and turn(tab) == "Orange's turn, Turn 2 of 20"
  expect tab.count(css(".hinted")) == 0
}

test "a hint says how to take its step, and offers Enter only while Enter would take it" {
  tab = game_after([])
  tab.click("Hint")
  effect = "Blue falls from 8 to 6, and Orange falls from 9 to 8."
  expect call(tab) == "To step, tap the gold ring or press Enter. {effect}"
  tab.press("up")
  expect not call(tab).contains("Enter")
  tab.press("up")
  tab.press("left")
  expect call(tab) == "To take that step, tap the gold ring."
}

test "Escape turns down a hint" {
  tab = game_after([])
  tab.press("h")
  expect totals(tab) == "6 to 8"
  tab.press("escape")
  expect totals(tab) == "8 to 9" and turn(tab) == "Blue's turn, Turn 1 of 20"
}

test "between two people, Undo takes back one step, and that's saved" {
  tab = game_after([step(6, 5, 5), step(4, 5, 2)])
  tab.click("Undo")
  tab.reload()
  expect totals(tab) == "6 to 8" and turn(tab) == "Orange's turn, Turn 2 of 20"
  tab.click("Undo")
  expect totals(tab) == "8 to 9" and tab.is_disabled("Undo")
}

test "against the page, Undo goes back to your turn, whether or not the page has answered" {
  tab = open_page()
  wait(3s)
  expect tab.is_disabled("Undo")
  tab.press("h")
  tab.press("enter")
  wait(each(500ms, 1205ms, 3s))
  tab.press("u")
  wait(3s)
  expect totals(tab) == "6 to 8" and turn(tab) == "Your turn, Turn 2 of 20"
}

test "holding U down takes back one step" {
  tab = game_after([step(6, 5, 5), step(4, 5, 2), step(1, 6, 3)])
  hold(tab, "u", 5)
  expect turn(tab) == "Blue's turn, Turn 3 of 20"
}

test "a shortcut that's held down does just what one press does" {
  keys = commands().map(command => "{command.keys}") + ["enter", "space"]
  key = keys[each(0..keys.size)]
  screens = [0, 3].map(repeats => {
    tab = game_after([step(6, 5, 5), step(4, 5, 2), step(1, 6, 3)])
    tab.press_in(css("#person-8"), "right")
    hold(tab, key, repeats)
    wait(1s)
    tab.screen()
  })

  expect screens[1] == screens[0]
}

test "Undo in the middle of a drag ends the drag" {
  set_time_limit(120s)
  tab = game_after([step(6, 5, 5)])
  hover(tab, (7, 2))
  tab.pointer_down()
  hover(tab, (5, 2))
  tab.press("u")
  tab.pointer_up()
  expect totals(tab) == "8 to 9" and turn(tab) == "Blue's turn, Turn 1 of 20"
}

test "the rules open and close, and keys do nothing to the game behind them" {
  tab = game_after([step(6, 5, 5)])
  tab.click("Rules")
  expect tab.is_visible("Nobody may end up on another pair's arms.")
  tab.press("u")
  tab.click("Back to the floor")
  expect tab.count(css("dialog")) == 0 and totals(tab) == "6 to 8"
}

test "the rules explain matches and stars" {
  tab = game_after([])
  tab.click("Rules")
  for phrase in ["two legs", "swap teams", "lower total", "no hint and no Undo", "gets a star"] {
    expect tab.has_text(css("dialog"), phrase)
  }
}

test "the rules explain looking back" {
  tab = game_after([])
  tab.click("Rules")
  for phrase in ["drag Look back", "gold arrow and ring", "what a hint would have said"] {
    expect tab.has_text(css("dialog"), phrase)
  }
}
