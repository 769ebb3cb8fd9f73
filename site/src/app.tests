import test_tabs { css, open_tab, wait }

with test_tabs

test "the floor shows twelve people, six pairs of each color and a mark for each crossing" {
  tab = open_tab("/")
  wait(1s)
  expect tab.count(css(".person")) == 12
  expect tab.attribute(css("#person-1"), "transform") == "translate(600 100)"
  expect tab.count(css(".arms.blue")) == 6 and tab.count(css(".arms.orange")) == 6
  expect tab.count(css(".mark .burst.blue")) == 3 and tab.count(css(".mark .burst.orange")) == 4
  expect tab.count(css(".mark .bead")) == 5
}

test "a pair of arms is drawn between its two people" {
  // Ivo at (0, 7) and June at (3, 4) are pair 8. Half of the way between them is 212.13.
  tab = open_tab("/")
  wait(2s)
  sleeves = ".arms.blue[transform='translate(150 550) rotate(-45)'] .sleeve[d*=' 212.13']"
  expect tab.count(css(sleeves)) == 2
}

test "the floor is square and fits the window, on a phone either way up and on a laptop" {
  set_time_limit(120s)
  (width, height) = each((340, 700), (667, 375), (844, 390), (1366, 650))
  tab = open_tab("/")
  tab.resize(width, height)
  floor = tab.bounding_box(css(".board"))
  expect (floor.width - floor.height).abs() < 1.0 and floor.y + floor.height <= F64(height)
  expect not tab.overflows_horizontally(css("html"))
    and not tab.overflows_horizontally(css(".team"))
}

test "the page survives being used at random" {
  set_time_limit(240s)
  tab = open_tab("/")
  tab.set_frame_rate(4)
  tab.run_random_steps(40)
}
