// The floor, with the knot on it.
import ./cast { guest, name_of }
import ./figures { Arms, CrossingMark, Head }
import ./floor { dots_per_side }
import ./knot { Knot, Person, is_in_pair, ring_size }
import ./point { dot_spacing }
import ./pose { Pose }
import ./score { Crossing, crossings }

pub view Board(knot: Knot) {
  live pose = Pose(knot)
  live crossed = crossings(knot)

  <svg class="board" viewBox="-60 -60 920 920" role="group" aria-label="The floor">
    <Dots/>
    for pair in 0..ring_size { <Arms pair={pair} pose={@pose}/> }
    for person in 0..ring_size {
      <Figure person={person} pose={@pose} crossed={@crossed}/>
    }
    for mark in @pose.marks(@crossed) key (mark.crossing.first, mark.crossing.second) {
      <CrossingMark mark={mark}/>
    }
  </svg>
}

view Dots() {
  for row in 0..dots_per_side {
    for column in 0..dots_per_side {
      <circle class="dot" cx={F64(column) * dot_spacing} cy={F64(row) * dot_spacing} r="5"/>
    }
  }
}

view Figure(person: Person, pose: Pose, crossed: List<Crossing>) {
  at = pose.points[person]
  lean = pose.lean(person)
  tangles = crossed.count(it => is_in_pair(person, it.first) or is_in_pair(person, it.second))

  <g
    id="person-{person}"
    class="person"
    transform="translate({at.x} {at.y})"
    role="img"
    aria-label={name_of(person)}
  >
    <g transform="translate({lean.x} {lean.y}) scale(1.15)">
      <Head guest={guest(person)} tangles={tangles} is_resting={false}/>
    </g>
  </g>
}
