// Helpers for the page tests. Unless a test gives a setup, its game is between two friends on
// knot 1, whose people start at these dots. As in the code, x and y count from 0.
//
//     Ada 4,5   Ben 6,1    Cleo 7,5   Dev 4,1    Elsa 7,2   Femi 8,4
//     Gus 4,3   Hana 5,7   Ivo 0,7    June 3,4   Kai 4,8    Lola 0,5
import json
import test_tabs { BrowserTab, css, open_blank_tab, open_tab, wait }
import ./knot { Step }
import ./record { Record }
import ./samples { against_playful, first_leg_end, match_end, played_match }

// A test's clock skips ahead, but every frame still has to be run, so tests ask for few. One a
// second is enough to play. It takes ten for people to glide to their places within a second.
const frames_to_play = 1
const frames_to_glide = 10

// Opens another tab, which resumes the last game played, or else is a first visit.
pub fn open_page() -> BrowserTab {
  tab = open_tab("/")
  tab.set_frame_rate(frames_to_play)
  tab
}

// Opens a tab with this text as the last save, and `own` as the one that the tab kept for itself.
// A phone has a touch screen of that width and height.
pub fn open_save(text: Str, own: Text? = none, phone: (Int, Int)? = none) -> BrowserTab {
  tab = open_blank_tab()
  if phone is some((width, height)) {
    tab.add_touch_screen()
    tab.resize(width, height)
  }

  tab.store(:local, "game", text)
  if own is some(kept) { tab.store(:session, "tab-game", kept) }
  tab.visit("/")
  tab.set_frame_rate(frames_to_play)
  tab
}

pub fn resume(record: Record, phone: (Int, Int)? = none) -> BrowserTab {
  open_save(json.encode(record), phone: phone)
}

// Opens a game in which these steps have been taken, and waits for everyone to come to rest. Its
// text is written out as the first version saved it, with no id, to check that such saves open.
pub fn game_after(steps: List<Step>, setup: Str = `{"knot":1}`) -> BrowserTab {
  tab = open_save(`{"setup":` + setup + `,"steps":` + json.encode(steps) + "}")
  tab.set_frame_rate(frames_to_glide)
  wait(2s)
  tab
}

// A spot is a place in the window, which stays where it is whatever the page does.
pub fn middle_of(tab: BrowserTab, target: Str) -> (F64, F64) {
  box = tab.bounding_box(target)
  (box.x + box.width / 2.0, box.y + box.height / 2.0)
}

pub fn tap_spot(tab: BrowserTab, spot: (F64, F64)) {
  front = css(if tab.count(css("dialog")) > 0 { "dialog" } else { "html" })
  box = tab.bounding_box(front)
  tab.finger_down(front, spot.0 - box.x, spot.1 - box.y)
  tab.finger_up()
}

// Picks one of the choices in the form for a new game.
pub fn choose(tab: BrowserTab, title: Str) { tab.click(css(".choice strong", text: title)) }

pub fn start_match(tab: BrowserTab, knot: Int, opponent: Str, team: Str) {
  tab.click("New game")
  for title in ["A match", opponent, team] { choose(tab, title) }
  tab.type("Knot, from 1 to 100", "{knot}")
  join_hands(tab)
}

// Sends the form, and gives up the game that's under way if there is one.
pub fn join_hands(tab: BrowserTab) {
  tab.click("Join hands")
  if tab.is_visible("Give it up") { tab.click("Give it up") }
}

// Takes the hint on this many of your turns, and lets the page answer.
pub fn play_by_hints(tab: BrowserTab, turns: Int = 10) {
  for _ in 0..turns {
    wait(3s)
    tab.click("Hint")
    tab.press("enter")
  }

  wait(3s)
}

// Plays the match against Playful between two of its moments, with the steps that hints would give,
// but with no hint. Your turns in both legs come at odd moments.
pub fn play_by_hand(tab: BrowserTab, from: Size, to: Size = match_end) {
  whole = played_match(against_playful)
  for moment in from..to {
    wait(3s)
    if moment == first_leg_end {
      tab.click("Second leg")
    } else if moment % 2 == 1 {
      played = whole.rewound(moment + 1).game().turns.last() else panic("you stepped then")
      take_step(tab, played.step)
    }
  }

  wait(3s)
}

pub fn teams(tab: BrowserTab) -> Text { tab.texts(css(".team h2")).join(", ") }

// The leg, and both players' totals.
pub fn standing(tab: BrowserTab) -> Text { tab.texts(css(".match h3, .match p")).join(", ") }

// Blue's count and then Orange's.
pub fn totals(tab: BrowserTab) -> Text { tab.texts(css(".total strong")).join(" to ") }

// Where the person is drawn, once they've come to rest.
pub fn place_of(tab: BrowserTab, person: Int) -> Text? {
  wait(1s)
  tab.attribute(css("#person-{person}"), "transform")
}

pub fn turn(tab: BrowserTab) -> Text { tab.texts(css(".caller h2, .caller small")).join(", ") }
pub fn call(tab: BrowserTab) -> Text { tab.texts(css(".caller p")).join("") }

// This aims a little off the dot, as a person would.
pub fn hover(tab: BrowserTab, dot: (Int, Int)) {
  tab.point_at(css(".board"), F64(dot.0 * 100 - 20), F64(dot.1 * 100 + 20))
}

pub fn drag(tab: BrowserTab, from: (Int, Int), to: (Int, Int)) {
  hover(tab, from)
  tab.pointer_down()
  hover(tab, to)
  tab.pointer_up()
}

pub fn click_dot(tab: BrowserTab, dot: (Int, Int)) { drag(tab, dot, dot) }

// Takes a step with the keys, and with no hint.
pub fn take_step(tab: BrowserTab, step: Step) {
  label = tab.attribute(css("#person-{step.person}"), "aria-label") else panic("a guest is named")
  place = label.split(',').list()
  right = step.to.x + 1 - (place[1].trim().cut(' ').1?.to_int() else panic("it has a column"))
  down = step.to.y + 1 - (place[2].trim().cut(' ').1?.to_int() else panic("it has a row"))
  tab.focus(css("#person-{step.person}"))
  for _ in 0..right.abs() {
    tab.press(if right < 0 { "left" } else { "right" })
  }

  for _ in 0..down.abs() {
    tab.press(if down < 0 { "up" } else { "down" })
  }

  tab.press("enter")
}

// What the form shows for an opponent: the count, and then each knot that has a result.
pub fn book_for(tab: BrowserTab, opponent: Str) -> List<Text> {
  tab.click("New game")
  choose(tab, opponent)
  shown = tab.texts(css(".gallery header strong, .knot:has(.result)"))
  tab.click("Cancel")
  shown
}

// What it shows for Playful once the match on knot 1 has been won.
pub const starred: List<Text> = ["Won 1 of 100", "★ 1 Won by 1"]
pub const unstarred: List<Text> = ["Won 1 of 100", "1 Won by 1"]

// What a match's ending says about the book.
pub fn news(tab: BrowserTab) -> Text { tab.texts(css(".news")).join("") }
