import test_tabs { css, open_tab, wait }

with test_tabs

test "the floor shows twelve people, six pairs of each color and a mark for each crossing" {
  tab = open_tab("/")
  wait(1s)
  expect tab.count(css(".person")) == 12
  expect tab.attribute(css("#person-1"), "transform") == "translate(600 100)"
  expect tab.count(css(".arms.blue")) == 6 and tab.count(css(".arms.orange")) == 6
  expect tab.count(css(".mark .burst.blue")) == 3 and tab.count(css(".mark .burst.orange")) == 4
  expect tab.count(css(".mark .bead")) == 5
}
