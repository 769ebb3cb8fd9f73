// Chalk marks on the floor, which show where someone may step and where someone has been.
import ./floor { Dot }
import ./game { steps_of }
import ./knot { Knot, Person, Step, next, previous }
import ./point { dot_spacing, point_of, ring_line_width, ring_radius }
import ./score { Team }

const arm_length = 2.5 * dot_spacing

// The part of the floor that's within one arm of this person, and within two of both partners.
pub view Reach(knot: Knot, person: Person) {
  home = point_of(knot.places[person])

  for side, partner in [previous(person), next(person)] key side {
    at = point_of(knot.places[partner])
    <clipPath id="partner-{side}"><circle cx={at.x} cy={at.y} r={2.0 * arm_length}/></clipPath>
  }
  <g clip-path="url(#partner-0)">
    <circle class="reach" cx={home.x} cy={home.y} r={arm_length} clip-path="url(#partner-1)"/>
  </g>
  <circle class="home" cx={home.x} cy={home.y} r="24"/>
}

pub view Targets(knot: Knot, person: Person) {
  for step in steps_of(knot, person) key (step.to.x, step.to.y) {
    <circle class="target" cx={point_of(step.to).x} cy={point_of(step.to).y} r="14"/>
  }
}

pub view GoldRing(dot: Dot) {
  at = point_of(dot)

  <circle class="hinted" cx={at.x} cy={at.y} r={ring_radius} stroke-width={ring_line_width}/>
}

// This runs from the edge of someone's head to the dot that they would step to.
pub view Arrow(from: Dot, to: Dot) {
  (start, end) = (point_of(from), point_of(to))
  neck = (end - start).length() - 24.0

  <path
    class="arrow"
    transform="translate({start.x} {start.y}) rotate({(end - start).degrees()})"
    d="M36 -4 H{neck} v-11 l26 15 l-26 15 v-11 H36 Z"
  />
}

// The steps that the page is weighing flicker past, one after another.
pub view Thoughts(knot: Knot, steps: List<Step>, team: Team) {
  <g class="thoughts {team.name}">
    for at, step in steps key at {
      (from, to) = (point_of(knot.places[step.person]), point_of(step.to))
      <path
        d="M{from.x} {from.y} L{to.x} {to.y} m0 -8 a8 8 0 1 0 .1 0"
        style.animation-delay="{at * 1000 / steps.size}ms"
      />
    }
  </g>
}

pub view Trail(from: Dot, to: Dot) {
  (start, end) = (point_of(from), point_of(to))

  <g class="trail" transform="translate({start.x} {start.y}) rotate({(end - start).degrees()})">
    <circle class="home" r="24"/>
    for stride in 0..((end - start).length() / 26.0).to_int_clamped(0, 9) {
      <ellipse cx={stride * 26} cy={if stride % 2 == 0 { -8 } else { 8 }} rx="9" ry="4.5"/>
    }
  </g>
}
