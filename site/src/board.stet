// The floor, with the knot on it.
import ./cast { guest }
import ./figures { Arms, CrossingMark, Head }
import ./floor { dots_per_side }
import ./guides { Arrow, GoldRing, Reach, Targets, Thoughts, Trail }
import ./hand
import ./knot { Person, is_in_pair, next, party_size }
import ./labels { NameTag, NoEntry }
import ./motion
import ./opponent { noticed }
import ./point { Point, board_margin, board_width, dot_spacing, point_of }
import ./score { crossings }
import ./session
import ./shown
import ./thinking
import ./words

live crossed = crossings(hand.preview)

live no_entry: Point? = if hand.intent is some(step) and hand.refusal is not none {
  point_of(step.to) + Point { x: 30.0, y: -30.0 }
} else {
  none
}

// Tags are placed for where people will come to rest, so that they don't flit about on the way.
live tags = motion.goal.tags(mentioned(), kept_in_view())

pub view Board() {
  <svg
    class="board"
    class.is-open={session.is_players_turn}
    class.is-dancing={shown.stage is :stopped(:ending(_))}
    viewBox="{-board_margin} {-board_margin} {board_width} {board_width}"
    role="group"
    aria-label="The floor"
    on.pointerdown={if event.button == 0 { hand.pointer_down(event.id, point_under(event)) }}
    on.pointermove={hand.pointer_move(event.id, point_under(event))}
    on.pointerleave={hand.pointer_move(event.id, none)}
    on.pointerup={hand.pointer_up(event.id)}
    on.pointercancel={hand.pointer_cancel(event.id)}
  >
    <Dots/>
    <Chalk/>
    for pair in 0..party_size { <Arms pair={pair} pose={motion.pose}/> }
    if hand.held is some(person) { <Targets knot={shown.game.knot} person={person}/> }
    if shown.hindsight is some(hindsight) {
      <Arrow from={shown.game.knot.places[hindsight.step.person]} to={hindsight.step.to}/>
    }
    for person in 0..party_size { <Figure person={person}/> }
    <Labels/>
  </svg>
}

fn point_under(event: PointerEvent) -> Point {
  Point {
    x: event.x / event.width * board_width - board_margin,
    y: event.y / event.height * board_width - board_margin,
  }
}

view Dots() {
  for row in 0..dots_per_side {
    for column in 0..dots_per_side {
      <circle class="dot" cx={F64(column) * dot_spacing} cy={F64(row) * dot_spacing} r="5"/>
    }
  }
}

view Chalk() {
  if thinking.thinker is some(level) {
    <Thoughts knot={shown.game.knot} steps={noticed(shown.game, level)} team={shown.game.mover()}/>
  }
  if hand.held is some(person) {
    <Reach knot={shown.game.knot} person={person}/>
    if hand.hinted is some(dot) { <GoldRing dot={dot}/> }
  } else if shown.game.turns.last() is some(turn) {
    <Trail from={turn.before.places[turn.step.person]} to={turn.step.to}/>
  }
  if shown.hindsight is some(hindsight) { <GoldRing dot={hindsight.step.to}/> }
}

view Figure(person: Person) {
  at = motion.pose.points[person]
  lean = motion.pose.lean(person)
  is_resting = shown.game.resting() == person and shown.stage is not :stopped(_)
  tangles = @crossed.count(it => is_in_pair(person, it.first) or is_in_pair(person, it.second))

  <g
    id="person-{person}"
    class="person"
    class.is-held={hand.held == person}
    class.is-suggested={shown.hindsight?.step.person == person}
    class.is-resting={is_resting}
    transform="translate({at.x} {at.y})"
    role="button"
    tabindex="0"
    aria-label={words.whereabouts(shown.game.knot, person)}
    aria-disabled={is_resting or not session.is_players_turn}
    on.keydown={press_key(person, event)}
  >
    <circle class="halo" r="46"/>
    <g transform="translate({lean.x} {lean.y})">
      <g class="body"><Head guest={guest(person)} tangles={tangles} is_resting={is_resting}/></g>
      if is_resting {
        <text class="snore" x="24" y="-26">"z"<tspan dy="-9">"z"</tspan></text>
      }
    </g>
  </g>
}

fn press_key(person: Person, event: KeyEvent) {
  if event.alt or event.ctrl or event.meta { return }
  match event.key {
    "ArrowLeft" => hand.nudge(person, -1, 0)
    "ArrowRight" => hand.nudge(person, 1, 0)
    "ArrowUp" => hand.nudge(person, 0, -1)
    "ArrowDown" => hand.nudge(person, 0, 1)
    "Enter" | " " => if not event.repeat { hand.confirm(person) }
    else => return
  }

  event.prevent_default()
}

view Labels() {
  <g class="labels" aria-hidden="true">
    for tag in @tags {
      <NameTag person={tag.person} at={motion.pose.points[tag.person] + tag.offset}/>
    }
    for mark in motion.pose.marks(@crossed) key (mark.crossing.first, mark.crossing.second) {
      <CrossingMark mark={mark}/>
    }
    if @no_entry is some(at) { <NoEntry at={at}/> }
  </g>
}

// Only the people whom the caller is talking about wear name tags, since twelve would hide the
// arms.
fn mentioned() -> List<Person> {
  match hand.objection {
    some(:refused(_, :taken(occupant))) => [occupant]
    some(:refused(_, :overstretched(pair))) => [pair, next(pair)]
    some(:refused(_, :on_arms(person, pair))) => [person, pair, next(pair)]
    else => [hand.held else shown.game.resting(), shown.hindsight?.step.person].filter_map(it => it)
  }
}

// No tag covers a crossing's mark, a refusal's sign or an arrow's tip.
fn kept_in_view() -> List<Point> {
  signs =
    [@no_entry, shown.hindsight.map(hindsight => point_of(hindsight.step.to))].filter_map(it => it)
  motion.goal.marks(@crossed).map(mark => mark.at) + signs
}
