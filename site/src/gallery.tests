import test_tabs { BrowserTab, css }
import ./playing { game_after, open_save }

with test_tabs

const number_field = "Knot, from 1 to 100"

fn picked(tab: BrowserTab) -> List<Text> { tab.texts(css(".knot:has(:checked) b")) }

test "each of the 100 knots has a picture of its opening" {
  tab = game_after([])
  tab.click("New game")
  expect tab.texts(css(".knot b")) == List.filled_by(100, at => "{at + 1}")
  expect tab.attribute(css("#knot-1 .blue"), "d")
    == "M4 5L6 1M7 5L4 1M7 2L8 4M4 3L5 7M0 7L3 4M4 8L0 5"
  expect tab.attribute(css("#knot-1 .orange"), "d")
    == "M6 1L7 5M4 1L7 2M8 4L4 3M5 7L0 7M3 4L4 8M0 5L4 5"
  expect tab.attribute(css("#knot-100 .heads"), "d")
    == "M4 1h0M5 5h0M5 0h0M6 3h0M2 4h0M4 8h0M0 6h0M2 8h0M4 4h0M2 6h0M3 3h0M7 2h0"
}

test "the pictures and the number follow each other" {
  tab = game_after([])
  tab.click("New game")
  expect picked(tab) == ["2"]
  tab.type(number_field, "87")
  expect picked(tab) == ["87"]
  tab.type(number_field, "101")
  expect picked(tab) == []
  tab.click("Knot 40")
  expect picked(tab) == ["40"] and tab.value(number_field) == "40"
  tab.click("Join hands")
  expect tab.texts(css(".timeline h2 span")) == ["Knot 40"]
}

test "a knot can be picked with the keyboard" {
  set_time_limit(120s)
  tab = game_after([])
  tab.press("n")
  for _ in 0..2 { tab.press("tab") }
  expect tab.is_focused("Knot 2")
  for key in ["right", "right", "enter"] { tab.press(key) }
  expect tab.count(css("dialog")) == 0 and tab.texts(css(".timeline h2 span")) == ["Knot 4"]
}

test "the form fits any window, opens at its top, and takes a tap on its last knot" {
  set_time_limit(120s)
  (width, height) = each((320, 568), (390, 800), (667, 375), (844, 390), (1280, 800))
  tab = open_save(`{"setup":{"knot":60}}`, phone: (width, height))
  tab.click("New game")
  expect not tab.overflows_horizontally(css("dialog, dialog footer, .knots"))
  for target in [css("dialog h2"), "Join hands", number_field] {
    box = tab.bounding_box(target)
    expect box.y >= 0.0 and box.y + box.height <= F64(height) and box.x + box.width <= F64(width)
  }

  tab.tap("Knot 100")
  tab.tap("Join hands")
  expect tab.texts(css(".timeline h2 span")) == ["Knot 100"]
}
