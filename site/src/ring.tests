// Tapping a hint's gold ring, and the dots and guests around it.
import test_tabs { BrowserTab, css }
import ./playing { resume, totals, turn }

with test_tabs

type Pointer = mouse | finger

fn tap_floor(tab: BrowserTab, pointer: Pointer, x: F64, y: F64) {
  if pointer == :finger {
    tab.finger_down(css(".board"), x, y)
    tab.finger_up()
  } else {
    tab.point_at(css(".board"), x, y)
    tab.pointer_down()
    tab.pointer_up()
  }
}

// Who was moved last, and where they now stand.
fn last_step(tab: BrowserTab) -> Text {
  tab.name_of(css(".is-resting")).split(',').list()[..3].join(",")
}

test "each side of the ring's line takes the hint, and the next dot's middle takes that step" {
  set_time_limit(120s)
  (x, y, column, counts) = each(
    (348.0, 600.0, 5, "8 to 10"),
    (400.0, 548.0, 5, "8 to 10"),
    (452.0, 600.0, 5, "8 to 10"),
    (400.0, 652.0, 5, "8 to 10"),
    (300.0, 600.0, 4, "8 to 9"),
  )
  tab = resume([], setup: `{"knot":5,"opponent":"crafty","your_team":"blue"}`)
  tab.click("Hint")
  tap_floor(tab, each(Pointer.mouse, Pointer.finger), x, y)
  expect last_step(tab) == "Hana, column {column}, row 7" and totals(tab) == counts
}

test "the ring's line takes the hint beside another guest, whose middle picks them up" {
  set_time_limit(120s)
  pointer = each(Pointer.mouse, Pointer.finger)
  tab = resume([])
  for (x, y) in [(448.0, 500.0), (500.0, 448.0)] {
    tab.click("Hint")
    tap_floor(tab, pointer, x, y)
    expect turn(tab) == "Orange's turn, Turn 2 of 20"
    expect last_step(tab) == "Gus, column 6, row 6" and totals(tab) == "6 to 8"
    tab.click("Undo")
  }

  tab.click("Hint")
  tap_floor(tab, pointer, 400.0, 500.0)
  expect tab.name_of(css(".is-held")).starts_with("Ada, column 5, row 6,")
  expect turn(tab) == "Blue's turn, Turn 1 of 20"
}
