// The 100 knots as small pictures, of which one can be picked, each with what the book says of it.
import ./knot { Knot, party_size }
import ./listed { pictured }
import ./opening { KnotNumber, knot_count }
import ./opponent { Level }
import ./score { Team, team_of }
import ./shelf
import ./words

pub view Gallery(level: Level?, chosen: KnotNumber?, on.choose: KnotNumber) {
  <section class="gallery">
    <header>
      <h3>"Pick a knot"</h3>
      if level is some(against) {
        <p>
          <small>"Matches against {against.title} "</small>
          <strong>"Won {shelf.book.knots_won(against)} of {knot_count}"</strong>
        </p>
      }
    </header>
    <div class="knots" role="radiogroup" aria-label="The knots">
      for number in 1..=knot_count {
        <Tile
          number={number}
          level={level}
          is_chosen={chosen == number}
          on.choose={on.choose(number)}
        />
      }
    </div>
  </section>
}

view Tile(number: KnotNumber, level: Level?, is_chosen: Bool, on.choose) {
  best = if level is some(against) { shelf.book.best(against, number) } else { none }
  has_star = level is some(against) and shelf.book.has_star(against, number)
  said = if best is some(margin) { ", {words.margin_of(margin)}" } else { "" }

  <label id="knot-{number}" class="knot">
    <input
      type="radio"
      name="knot"
      aria-label="Knot {number}{said}{if has_star { ", with a star" } else { "" }}"
      checked={is_chosen}
      on.change={on.choose()}
    />
    <Picture knot={pictured(number)}/>
    if has_star { <span class="star" role="img" aria-label="Star">"★"</span> }
    <b>{number}</b>
    if best is some(margin) {
      <small class="result" class.won={margin > 0}>{words.margin_of(margin)}</small>
    }
  </label>
}

pub fn reveal_knot(number: KnotNumber) { Window.scroll_into_view("knot-{number}") }

view Picture(knot: Knot) {
  <svg viewBox="-1 -1 10 10" aria-hidden="true">
    for team in Team.all { <path class={team.name} d={arms_path(knot, team)}/> }
    <path class="heads" d={knot.places.map(dot => "M{dot.x} {dot.y}h0").join("")}/>
  </svg>
}

fn arms_path(knot: Knot, team: Team) -> Text {
  var path = ""
  for pair in 0..party_size {
    arms = knot.arms(pair)
    if team_of(pair) == team {
      path.add("M{arms.from.x} {arms.from.y}L{arms.to.x} {arms.to.y}")
    }
  }

  path
}
