import test_tabs { css }
import ./playing { game_after }
import ./samples { step }

with test_tabs

test "the chart has each team's count after every turn" {
  tab = game_after([step(6, 5, 5), step(4, 5, 2), step(1, 4, 2)])
  expect tab.name_of(css(".timeline svg")) == "Blue: 8, 6, 7, 4. Orange: 9, 8, 7, 6."
  expect tab.texts(css(".timeline text")) == ["0", "5", "10"]

  // Zero is at 120, and each crossing is 12 higher.
  expect tab.attribute(css(".blue > polyline"), "points") == "0,24 17,48 34,36 51,72"
  expect tab.attribute(css(".orange > polyline"), "points") == "0,12 17,24 34,36 51,48"
  expect tab.count(css(".line.blue circle[cx='51'][cy='72']")) == 1
  expect tab.count(css(".played.blue")) == 2 and tab.count(css(".played.orange")) == 1
  expect tab.count(css(".pip")) == 20
}
