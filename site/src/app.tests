import test_tabs { css, open_tab, wait }
import ./playing { game_after, resume, totals }
import ./record { Record, record_of }
import ./samples { played_match, step }
import ./setup { Setup }

with test_tabs

test "the floor shows twelve people, six pairs of each color and a mark for each crossing" {
  tab = open_tab("/")
  wait(1s)
  expect tab.count(css(".person")) == 12
  expect tab.attribute(css("#person-1"), "transform") == "translate(600 100)"
  expect tab.count(css(".arms.blue")) == 6 and tab.count(css(".arms.orange")) == 6
  expect tab.count(css(".mark .burst.blue")) == 3 and tab.count(css(".mark .burst.orange")) == 4
  expect tab.count(css(".mark .bead")) == 5
}

test "a pair of arms is drawn between its two people" {
  // Ivo at (0, 7) and June at (3, 4) are pair 8. Half of the way between them is 212.13.
  tab = open_tab("/")
  wait(2s)
  sleeves = ".arms.blue[transform='translate(150 550) rotate(-45)'] .sleeve[d*=' 212.13']"
  expect tab.count(css(sleeves)) == 2
}

test "the score adds each team's own crossings to the shared ones" {
  tab = game_after([])
  expect totals(tab) == "8 to 9"
  expect tab.texts(css(".team li")) == ["3 all blue", "5 shared", "4 all orange", "5 shared"]
}

test "the floor shows whose turn it is, who rests, and where they came from" {
  tab = game_after([step(6, 5, 5), step(4, 5, 2), step(1, 6, 3)])
  expect tab.texts(css(".is-lit h2")) == ["Orange"]
  expect tab.attribute(css(".is-resting"), "id") == "person-1"
  expect tab.attribute(css(".person[aria-disabled='true']"), "id") == "person-1"
  expect tab.attribute(css(".trail"), "transform") == "translate(600 100) rotate(90)"
}

test "the floor is square and fits the window, on a phone either way up and on a laptop" {
  set_time_limit(120s)
  (width, height) = each((340, 700), (667, 375), (844, 390), (1366, 650))
  tab = open_tab("/")
  tab.resize(width, height)
  floor = tab.bounding_box(css(".board"))
  expect (floor.width - floor.height).abs() < 1.0 and floor.y + floor.height <= F64(height)
  expect not tab.overflows_horizontally(css("html"))
    and not tab.overflows_horizontally(css(".team"))
}

test "in a window of any shape, the whole floor and the score can be seen at once" {
  set_time_limit(240s)
  friends = record_of(played_match(Setup { knot: 1 }))
  tab = resume(
    each(
      Record { setup: Setup { knot: 1 } },
      Record { ..friends, second_leg: none },
      Record { ..friends, second_leg: [] },
    )
  )
  var misfits = List<(Int, Int)>()
  for width in [320, 390, 480, 544, 568, 667, 736, 740, 844, 900, 1280, 1600, 2560] {
    for height in [300, 375, 480, 553, 720, 810, 1024, 1590, 2560] {
      tab.resize(width, height)
      (floor, score) = (tab.bounding_box(css(".board")), tab.bounding_box(css(".scoreboard")))
      both = max(floor.y + floor.height, score.y + score.height) - min(floor.y, score.y)
      fits = (floor.width - floor.height).abs() < 1.0
        and floor.width >= 0.4 * F64(min(width, height))
        and both <= F64(height)
        and not floor.overlaps(score)
        and not tab.overflows_horizontally(css("html, .team, .match, .game-buttons"))
      if not fits { misfits.push((width, height)) }
    }
  }

  expect misfits == []
}

test "the page survives being used at random" {
  set_time_limit(240s)
  tab = open_tab("/")

  // This is often enough for some of the steps to catch people partway through a glide.
  tab.set_frame_rate(4)
  tab.run_random_steps(40)
}
