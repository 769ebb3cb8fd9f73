// The player's hand: who has been picked up, and which dot they're aimed at. A drag and a pair of
// taps are the same gesture, since the step is always taken when the pointer lifts.
import ./floor { Dot, distance_squared, dot_at }
import ./knot { Knot, Person, Refusal, Step, longest_step_squared }
import ./point { Point, dot_spacing }
import ./session
import ./shown
import ./words { Objection }

// No finger is quite still, so a press only becomes a drag once it has gone this far.
const shortest_drag = 0.3 * dot_spacing

data Press {
  pointer: Int,
  // A press that picks someone up and never leaves their dot is a tap, which keeps them in hand.
  is_first_tap: Bool,
  // Where the pointer came down, until it has been dragged away from there.
  still_at: Point?,
}

pub var held: Person? = none
pub var hinted: Dot? = none
var complaint: Objection? = none
var aim: Dot? = none
var press: Press? = none

// Only someone who may be moved now is ever in hand. So the knot's refusal is the only one to
// explain, and the game never ignores a step that has been previewed.
tested claim @held is none or (session.is_players_turn and session.game.resting() != @held)

pub live intent = intended_step()

pub live refusal: Refusal? = if @intent is some(step) {
  session.game.knot.refusal(step)
} else {
  none
}

// What's wrong with the step that's being aimed, or else with the last thing that was tried.
pub live objection: Objection? = match (@intent, @refusal) {
  (some(step), some(reason)) => :refused(step.person, reason)
  (some(_), none) => none
  (none, _) => @complaint
}

// The knot as it would be if the player let go now.
pub live preview = tried(shown.game.knot, @intent)

fn tried(knot: Knot, aimed: Step?) -> Knot {
  if aimed is some(step) and knot.allows(step) { knot.after(step) } else { knot }
}

fn intended_step() -> Step? {
  step = Step { person: try @held, to: try @aim }
  if step.to == session.game.knot.places[step.person] { none } else { step }
}

pub fn put_down() {
  @held = none
  @hinted = none
  @complaint = none
  @aim = none
  @press = none
}

fn pick_up(person: Person) {
  put_down()
  if session.game.resting() == person { @complaint = :resting(person) } else { @held = person }
}

pub fn suggest(step: Step) {
  pick_up(step.person)
  @aim = step.to
  @hinted = step.to
}

// Someone whose step is refused stays in hand, so that another dot can be tried.
fn take_step(step: Step) {
  if session.game.knot.refusal(step) is some(reason) {
    @complaint = :refused(step.person, reason)
    @aim = none
  } else {
    put_down()
    session.offer(step, :player)
  }
}

pub fn pointer_down(pointer: Int, at: Point) {
  if not session.is_players_turn or is_other_pointer(pointer) { return }
  pressed = at.dot_meant(@hinted) else {
    put_down()
    return
  }

  if session.game.knot.person_at(pressed) is some(person) and @held != person {
    pick_up(person)
    if @held is not none { @press = Press { pointer, is_first_tap: true, still_at: at } }
  } else if @held is not none {
    @complaint = none
    @aim = pressed
    @press = Press { pointer, is_first_tap: false, still_at: at }
  }
}

pub fn pointer_move(pointer: Int, at: Point?) {
  person = @held else return
  if is_other_pointer(pointer) or (at is some(point) and is_slip(point)) { return }
  dot = at?.dot_meant(@hinted)
  if @press is some(press) {
    @aim = dot
    @press = Press { pointer, is_first_tap: press.is_first_tap and @intent is none, still_at: none }
  } else {
    @aim = if dot is some(near) and invites_step(person, near) { dot } else { none }
  }
}

fn is_slip(to: Point) -> Bool {
  @press?.still_at is some(from) and (to - from).length() < shortest_drag
}

// A pointer that's only passing over is ignored, unless it's on an empty dot within a step.
fn invites_step(person: Person, dot: Dot) -> Bool {
  session.game.knot.person_at(dot) is none and is_within_step(person, dot)
}

fn is_within_step(person: Person, dot: Dot) -> Bool {
  distance_squared(session.game.knot.places[person], dot) <= longest_step_squared
}

pub fn pointer_up(pointer: Int) {
  if is_other_pointer(pointer) { return }
  ended = @press.take() else return
  if @intent is some(step) { take_step(step) } else if not ended.is_first_tap { put_down() }
}

pub fn pointer_cancel(pointer: Int) {
  if not is_other_pointer(pointer) { put_down() }
}

fn is_other_pointer(pointer: Int) -> Bool { @press is some(press) and press.pointer != pointer }

// Enter picks someone up, and then takes their step or puts them down.
pub fn confirm(person: Person) {
  if not session.is_players_turn { return }
  if @held != person {
    pick_up(person)
  } else if @intent is some(step) {
    take_step(step)
  } else {
    put_down()
  }
}

pub type Shift = Int where -1 <= it <= 1

// An arrow key moves the aim by one dot. It may pass over dots that would be refused.
pub fn nudge(person: Person, right: Shift, down: Shift) {
  if not session.is_players_turn { return }
  if @held != person { pick_up(person) }
  if @held is none { return }
  from = @aim else session.game.knot.places[person]
  if dot_at(from.x + right, from.y + down) is some(dot) and is_within_step(person, dot) {
    @complaint = none
    @aim = dot
  }
}
