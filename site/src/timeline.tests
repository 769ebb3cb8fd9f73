import test_tabs { BoundingBox, BrowserTab, css }
import ./playing { game_after, resume, turn }
import ./record { Record, Setup }
import ./samples { match_at, match_end, played_game, played_match, step }

with test_tabs

test "the chart has each team's count after every turn" {
  tab = game_after([step(6, 5, 5), step(4, 5, 2), step(1, 4, 2)])
  expect tab.name_of(css(".timeline svg")) == "Blue: 8, 6, 7, 4. Orange: 9, 8, 7, 6."
  expect tab.texts(css(".timeline text")) == ["0", "5", "10"]

  // Zero is at 120, and each crossing is 12 higher.
  expect tab.attribute(css(".blue > polyline"), "points") == "0,24 17,48 34,36 51,72"
  expect tab.attribute(css(".orange > polyline"), "points") == "0,12 17,24 34,36 51,48"
  expect tab.count(css(".line.blue circle[cx='51'][cy='72']")) == 1
  expect tab.count(css(".played.blue")) == 2 and tab.count(css(".played.orange")) == 1
  expect tab.count(css(".pip")) == 20
}

// A match's ending has the most words, and these have the longest names, which swap for a leg.
test "the slider stays put as the words change, and they all fit, in windows of any shape" {
  set_time_limit(360s)
  played = played_match(Setup { knot: 2, opponent: :ruthless }).record()
  tab = resume(
    each(
      Record { ..played, news: :best_and_star },
      Record { ..played, setup: Setup { knot: 2, is_match: true } },
    )
  )
  tab.set_reduced_motion(true)
  var misfits = List<(Int, Int, Int)>()
  for (width, height) in [(320, 568), (390, 664), (568, 320), (1366, 650)] {
    tab.resize(width, height)
    tab.type("Look back", "0")
    first = tab.bounding_box("Look back")
    for moment in 0..=match_end {
      tab.type("Look back", "{moment}")
      boxes = tab.bounding_boxes(css(".prompts, .game-buttons, .hindsight, .timeline input"))
      (room, words, slider) = (boxes[0], boxes[boxes.size - 2], boxes[boxes.size - 1])
      if slider != first or words.y + words.height > room.y + room.height {
        misfits.push((width, height, moment))
      }
    }
  }

  expect misfits == []
}

test "on a phone, a finger drags the slider from end to end, with room for the whole floor" {
  set_time_limit(240s)
  tab = resume(played_game(Setup { knot: 1, opponent: :playful }).record(), phone: (390, 664))
  tab.set_reduced_motion(true)
  tab.focus("Look back")
  (slider, floor) = (tab.bounding_box("Look back"), tab.bounding_box(css(".board")))
  expect slider.y + slider.height - floor.y <= 664.0
  (notch, middle) = ((slider.width - 16.0) / 20.0, slider.height / 2.0)
  tab.finger_down("Look back", 8.0 + 20.0 * notch, middle)
  held = tab.bounding_box("Look back")

  // The browser ignores a finger until it has gone further than one notch.
  tab.finger_move("Look back", 8.0 + 17.0 * notch, middle)
  for moment in reverse 0..20 {
    tab.finger_move("Look back", 8.0 + F64(moment) * notch, middle)
    expect turn(tab) == "Looking back, After turn {moment}" and tab.count(css(".hinted")) == 1
    expect tab.bounding_box("Look back") == held
  }

  tab.finger_up()
}

fn is_in_window(box: BoundingBox, height: Int) -> Bool {
  box.y >= -0.5 and box.y + box.height <= F64(height) + 0.5
}

// Whether the slider and the whole floor are in the window, with neither over the other.
fn shows_both(tab: BrowserTab, height: Int) -> Bool {
  [floor, slider] = tab.bounding_boxes(css(".board, .timeline input")) else panic("there are two")
  is_in_window(floor, height) and is_in_window(slider, height) and not floor.overlaps(slider)
}

test "on a small phone either way up, the step that's looked back at is on the screen" {
  set_time_limit(240s)
  (width, height) = each((844, 390), (667, 375), (568, 320), (375, 553), (320, 300))
  tab = resume(Record { ..match_at(match_end), had_help: true }, phone: (width, height))
  tab.focus("Look back")
  slider = tab.bounding_box("Look back")
  (notch, middle) = ((slider.width - 16.0) / F64(match_end), slider.height / 2.0)
  tab.finger_down("Look back", 8.0 + F64(match_end) * notch, middle)
  tab.finger_move("Look back", 8.0 + 2.0 * notch, middle)
  expect turn(tab) == "Looking back, After turn 2"
  expect tab.name_of(css(".is-suggested")).starts_with("Dev,")
  expect tab.count(css(".hinted[cx='600'][cy='100']")) == 1
  expect shows_both(tab, height) and tab.bounding_box("Look back") == slider
  tab.finger_up()
}

test "in a window of any shape, the whole floor shows with the slider, and further down too" {
  set_time_limit(360s)
  whole = match_at(match_end)
  one_game = Record { setup: Setup { knot: 1 }, steps: whole.steps }
  tab = resume(each(one_game, whole))
  var misfits = List<(Int, Int)>()
  for width in [320, 390, 544, 568, 740, 900, 1280, 2560] {
    for height in [300, 375, 480, 553, 720, 1024] {
      tab.resize(width, height)
      tab.focus("Rules")
      tab.focus("Look back")
      fits = shows_both(tab, height)
      tab.scroll_by("Look back", 0.0, 2000.0)
      if not fits or not is_in_window(tab.bounding_box(css(".board")), height) {
        misfits.push((width, height))
      }
    }
  }

  expect misfits == []
}
