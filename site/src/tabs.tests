// Whatever is done in other tabs, a reload takes nothing away from this one.
import random
import test_tabs { BrowserTab, css, open_tab, wait }
import ./playing { join_hands, resume }

with test_tabs

type Deed = take_step | undo | start_next | let_the_page_think | reload

// The knot, the players and Blue's count after each turn. A further step only adds to its end.
fn story(tab: BrowserTab) -> Text {
  heading = tab.texts(css(".team h2, .timeline h2 span")).join(", ")
  "{heading}. {tab.name_of(css(".timeline svg")).cut('.').0},"
}

fn perform(tab: BrowserTab, deed: Deed) {
  match deed {
    :take_step => {
      tab.press("h")
      if tab.count(css(".hinted")) == 1 { tab.press("enter") }
    }
    :undo => tab.press("u")
    :start_next => {
      tab.click("New game")
      join_hands(tab)
    }
    :let_the_page_think => wait(3s)
    :reload => tab.reload()
  }
}

test "a reload loses nothing of a tab's game, and a new tab has the one that was last played" {
  set_time_limit(240s)
  (seed, setup) = each((1, `{"knot":1}`), (2, `{"knot":1,"opponent":"playful"}`))
  var rng = random.new(seed)
  tabs = [resume([], setup: setup), open_tab("/")]
  for tab in tabs { tab.set_frame_rate(2) }
  for _ in 0..60 {
    (tab, deed) = (tabs[rng.below(2)], Deed.all[rng.below(Deed.all.size)])
    before = story(tab)
    perform(tab, deed)
    if deed == :reload {
      expect story(tab).starts_with(before)
    } else if deed != :let_the_page_think and story(tab) != before {
      fresh = open_tab("/")
      expect story(fresh) == story(tab)
      fresh.close()
    }
  }
}
