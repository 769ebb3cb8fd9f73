// People glide to where the game says they are. The game never waits for them.
import ./hand
import ./opening { open_circle }
import ./point { point_of }
import ./pose { Pose }

// Roughly how many milliseconds it takes to cover two thirds of the way.
const glide_when_held = 45.0
const glide_when_free = 140.0

pub var pose = Pose(open_circle)

pub live goal = if hand.intent is some(step) and hand.refusal is not none {
  Pose(hand.preview).straining(step.person, point_of(step.to))
} else {
  Pose(hand.preview)
}

task glide {
  run while @pose != @goal

  var last_frame = await Window.next_frame()
  loop {
    now = await Window.next_frame()
    @pose = @pose.toward(@goal, progress_in(now - last_frame))
    last_frame = now
  }
}

fn progress_in(milliseconds: F64) -> F64 {
  if Window.matches_media("(prefers-reduced-motion: reduce)") { return 1.0 }
  pace = if hand.held is none { glide_when_free } else { glide_when_held }
  1.0 - (-milliseconds / pace).exp()
}
