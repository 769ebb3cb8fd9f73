import test_tabs
import ./listed { pictured, published }
import ./playing { game_after, place_of }

test "every knot is flawless, with 8 crossings against Blue and 9 against Orange" {
  set_time_limit(120s)
  knot = tie(each(1..=100))
  expect (score_of(knot).against(:blue), score_of(knot).against(:orange)) == (8, 9)
  expect count_flaws(knot) == 0
}

test "every number ties the knot that it always has" {
  set_time_limit(120s)
  number = each(1..=100)
  expect tie(number).places.map(dot => "{dot.x},{dot.y}").join(" ") == published[number - 1]
  expect pictured(number) == tie(number)
}

test "there are 100 knots, and no two are the same" {
  expect knot_count == 100 and published.size == 100 and Set.of(published).size == 100
}

// The tests above run as native code, and this one runs the page's JavaScript.
test "a saved game is resumed on its own knot" with test_tabs {
  set_time_limit(120s)
  number = each(2, 51, 100)
  tab = game_after([], setup: "\{\"knot\":{number}}")
  for person, dot in published[number - 1].split(' ').list() {
    (x, y) = (Int(dot[0] - '0'), Int(dot[2] - '0'))
    expect place_of(tab, person) == "translate({x * 100} {y * 100})"
  }
}
