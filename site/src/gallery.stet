// The 100 knots as small pictures, of which one can be picked.
import ./knot { Knot, ring_size }
import ./listed { pictured }
import ./opening { KnotNumber, knot_count }
import ./score { Team, team_of }

pub view Gallery(chosen: KnotNumber?, on.choose: KnotNumber) {
  <section class="gallery">
    <header><h3>"Pick a knot"</h3></header>
    <div class="knots" role="radiogroup" aria-label="The knots">
      for number in 1..=knot_count {
        <label id="knot-{number}" class="knot">
          <input
            type="radio"
            name="knot"
            aria-label="Knot {number}"
            checked={chosen == number}
            on.change={on.choose(number)}
          />
          <Picture knot={pictured(number)}/>
          <b>{number}</b>
        </label>
      }
    </div>
  </section>
}

pub fn reveal_knot(number: KnotNumber) { Window.scroll_into_view("knot-{number}") }

view Picture(knot: Knot) {
  <svg viewBox="-1 -1 10 10" aria-hidden="true">
    for team in Team.all { <path class={team.name} d={arms_path(knot, team)}/> }
    <path class="heads" d={knot.places.map(dot => "M{dot.x} {dot.y}h0").join("")}/>
  </svg>
}

fn arms_path(knot: Knot, team: Team) -> Text {
  var path = ""
  for pair in 0..ring_size {
    arms = knot.arms(pair)
    if team_of(pair) == team {
      path.add("M{arms.from.x} {arms.from.y}L{arms.to.x} {arms.to.y}")
    }
  }

  path
}
