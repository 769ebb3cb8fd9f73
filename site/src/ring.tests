// Tapping a hint's gold ring, and the dots and guests around it.
import math
import random
import test_tabs { BrowserTab, css }
import ./playing { call, game_after, totals, turn }

with test_tabs

type Pointer = mouse | finger

fn tap_floor(tab: BrowserTab, pointer: Pointer, x: F64, y: F64) {
  if pointer == :finger {
    tab.finger_down(css(".board"), x, y)
    tab.finger_up()
  } else {
    tab.point_at(css(".board"), x, y)
    tab.pointer_down()
    tab.pointer_up()
  }
}

// Who was moved last, and where they now stand.
fn last_step(tab: BrowserTab) -> Text {
  tab.name_of(css(".is-resting")).split(',').list()[..3].join(",")
}

test "each side of the ring's line takes the hint, and the next dot's middle takes that step" {
  set_time_limit(120s)
  (x, y, column, counts) = each(
    (348.0, 600.0, 5, "8 to 10"),
    (400.0, 548.0, 5, "8 to 10"),
    (452.0, 600.0, 5, "8 to 10"),
    (400.0, 652.0, 5, "8 to 10"),
    (300.0, 600.0, 4, "8 to 9"),
  )
  tab = game_after([], setup: `{"knot":5,"opponent":"crafty","your_team":"blue"}`)
  tab.click("Hint")
  tap_floor(tab, each(Pointer.mouse, Pointer.finger), x, y)
  expect last_step(tab) == "Hana, column {column}, row 7" and totals(tab) == counts
}

test "a spot means the nearest dot until the ring's line is on it, for a drag as for a tap" {
  set_time_limit(120s)
  tab = game_after([], setup: `{"knot":5,"opponent":"crafty","your_team":"blue"}`)
  hana = (300.0, 800.0)
  tap_floor(tab, :mouse, hana.0, hana.1)
  tap_floor(tab, :mouse, 348.0, 600.0)
  expect last_step(tab) == "Hana, column 4, row 7" and totals(tab) == "8 to 9"
  tab.click("Undo")
  tab.click("Hint")
  tab.point_at(css(".board"), hana.0, hana.1)
  tab.pointer_down()
  tab.point_at(css(".board"), 348.0, 600.0)
  tab.pointer_up()
  expect last_step(tab) == "Hana, column 5, row 7" and totals(tab) == "8 to 10"
}

test "the ring's line takes the hint beside another guest, whose middle picks them up" {
  set_time_limit(120s)
  pointer = each(Pointer.mouse, Pointer.finger)
  tab = game_after([])
  for (x, y) in [(448.0, 500.0), (500.0, 448.0)] {
    tab.click("Hint")
    tap_floor(tab, pointer, x, y)
    expect turn(tab) == "Orange's turn, Turn 2 of 20"
    expect last_step(tab) == "Gus, column 6, row 6" and totals(tab) == "6 to 8"
    tab.click("Undo")
  }

  tab.click("Hint")
  tap_floor(tab, pointer, 400.0, 500.0)
  expect tab.name_of(css(".is-held")).starts_with("Ada, column 5, row 6,")
  expect turn(tab) == "Blue's turn, Turn 1 of 20"
}

// The ring as it's drawn, out to the far edge of its line, and the step that it stands for.
data Ring { x: F64, y: F64, radius: F64, step: Text }

fn ask_for_hint(tab: BrowserTab) -> Ring {
  tab.press("h")
  [x, y, radius, line] = ["cx", "cy", "r", "stroke-width"].map(name => {
    tab.attribute(css(".hinted"), name)?.to_float() else panic("the ring has a place and a size")
  }) else panic("four were read")

  guest = tab.name_of(css(".is-held")).cut(',').0
  step = "{guest}, column {(x / 100.0 + 1.0).to_fixed(0)}, row {(y / 100.0 + 1.0).to_fixed(0)}"
  Ring { x, y, radius: radius + line / 2.0, step }
}

test "in every position of a game, a tap anywhere on the ring as it's drawn takes the hint" {
  set_time_limit(240s)
  (knot, width, height) = each((3, 1280, 800), (8, 390, 844))
  var rng = random.new(knot)
  tab = game_after([], setup: "\{\"knot\":{knot}}")
  tab.resize(width, height)
  for played in 0..20 {
    for pointer in Pointer.all {
      ring = ask_for_hint(tab)

      // Every other position tries the very edge, toward each neighboring dot in turn.
      (angle, distance) = if played % 2 == 0 {
        (F64(played) * math.pi / 4.0, ring.radius)
      } else {
        (rng.float() * 2.0 * math.pi, ring.radius * rng.float().sqrt())
      }

      tap_floor(tab, pointer, ring.x + distance * angle.cos(), ring.y + distance * angle.sin())
      expect tab.count(css(".hinted, .is-held")) == 0
      expect tab.count(css(".person[aria-label^='{ring.step},']")) == 1
      if pointer == :mouse { tab.press("u") }
    }
  }
}

test "on the ring and around it, a click takes just the step that was previewed there" {
  set_time_limit(240s)
  tab = game_after([])
  for right in [-100.0, -70.0, -54.0, 0.0, 54.0, 70.0, 100.0] {
    for down in [-100.0, -54.0, 0.0, 54.0, 100.0] {
      ring = ask_for_hint(tab)
      tab.point_at(css(".board"), ring.x + right, ring.y + down)
      (said, counts) = (call(tab), totals(tab))
      tab.pointer_down()
      tab.pointer_up()
      was_taken = turn(tab) == "Orange's turn, Turn 2 of 20"
      expect was_taken == (said.starts_with("To step") or said.starts_with("If Gus steps here"))
      expect totals(tab) == counts
      if was_taken {
        expect (last_step(tab) == ring.step) == said.starts_with("To step")
        tab.press("u")
      }
    }
  }
}

test "Enter takes the step that's previewed, even if the mouse has moved it off the hint" {
  set_time_limit(120s)
  tab = game_after([])
  tab.press("h")
  tab.point_at(css(".board"), 400.0, 400.0)
  expect call(tab).starts_with("If Gus steps here")
  tab.press("enter")
  expect last_step(tab) == "Gus, column 5, row 5" and totals(tab) == "8 to 9"
}
