// The signs that float over the people: their name tags, and the cross on a step that's refused.
import ./cast { name_of }
import ./knot { Person }
import ./point { Point }

// The name is centered on the point, so its baseline is a little lower.
pub view NameTag(person: Person, at: Point) {
  <text class="name" x={at.x} y={at.y + 6.0}>{name_of(person)}</text>
}

pub view NoEntry(at: Point) {
  <g class="no-entry" transform="translate({at.x} {at.y})">
    <circle r="17"/>
    <path d="M-7 -7 7 7 M-7 7 7 -7"/>
  </g>
}
