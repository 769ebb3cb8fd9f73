// A chart of both teams' crossings, turn by turn, over a row of pips for the twenty turns.
import ./game { team_on_turn, turns_per_game }
import ./score { Score, Team, score_of }
import ./session
import ./shown

const turn_width = 17
const plot_height = 120

live scores = session.duel.legs.whole_leg_at(shown.duel.moment()).scores()
live top = scale_for(@scores)

type Scale = Size where it >= 5

// The scale is a whole number of fives.
fn scale_for(scores: [Score]) -> Scale {
  var scale: Scale = 5
  for score in scores {
    for team in Team.all { scale = max(scale, 5 * score.against(team).ceil_div(5)) }
  }

  scale
}

fn height_of(count: Size) -> Int { plot_height - count * plot_height / @top }

pub view Timeline() {
  <section class="timeline">
    // The slider comes first, so that it's close to the words that it changes.
    if shown.stage != :playing {
      <label>
        "Look back"
        <input
          type="range"
          min="0"
          max={session.duel.moment()}
          value={shown.duel.moment()}
          on.input={if Size.of(value) is some(moment) { session.look_back_to(moment) }}
        />
      </label>
    }
    <h2>"Crossings, turn by turn" <span>"Knot {session.setup.knot}"</span></h2>
    <svg viewBox="-22 -8 372 156" role="img" aria-label={Team.all.map(in_words).join(" ")}>
      for count in 0..=@top by 5 {
        <path class="rule" d="M0 {height_of(count)} H{turns_per_game * turn_width}"/>
        <text x="-8" y={height_of(count) + 4}>{count}</text>
      }
      for turn in 0..turns_per_game {
        <circle
          class="pip {team_on_turn(turn).name}"
          class.played={turn < shown.game.turns.size}
          cx={(turn + 1) * turn_width}
          cy={plot_height + 18}
          r="5"
        />
      }
      for team in Team.all { <Line team={team}/> }
    </svg>
  </section>
}

view Line(team: Team) {
  now = shown.game.turns.size

  <g class="line {team.name}">
    <polyline points={corners(@scores, team)}/>
    <circle cx={now * turn_width} cy={height_of(score_of(shown.game.knot).against(team))} r="3"/>
  </g>
}

fn corners(scores: [Score], team: Team) -> Text {
  List
    .filled_by(scores.size, turn => "{turn * turn_width},{height_of(scores[turn].against(team))}")
    .join(" ")
}

fn in_words(team: Team) -> Text {
  counts = @scores.map(it => "{it.against(team)}")
  "{team.title}: {counts.join(", ")}."
}
