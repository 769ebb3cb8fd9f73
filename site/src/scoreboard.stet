// Each team's count of crossings, and a match's totals, which follow a step that's being tried.
import ./figures { Bead, Burst }
import ./hand
import ./score { Team, score_of }
import ./session
import ./shown
import ./words

live score = score_of(hand.preview)

pub view Scoreboard() {
  <section class="scoreboard" aria-label="Score">
    for team in Team.all { <TeamCard team={team}/> }
    if session.setup.is_match { <MatchTotals/> }
  </section>
}

view MatchTotals() {
  duel = shown.duel

  <div class="match" role="group" aria-label="The match">
    <h3>
      if duel.leg() == :first { "First leg" } else { "Second leg" }
    </h3>
    <small>"Totals"</small>
    for team in words.in_players_order(duel) {
      <p class={team.name}>"{duel.name_of(team)} "<b>{duel.total(team, hand.preview)}</b></p>
    }
  </div>
}

view TeamCard(team: Team) {
  change = @score.against(team) - score_of(shown.game.knot).against(team)

  <div class="team {team.name}" class.is-lit={shown.spotlight == team}>
    <h2>
      {team.title}
      if session.setup.opponent is not none or session.setup.is_match {
        <span>" · {shown.duel.name_of(team)}"</span>
      }
    </h2>
    <p class="total">
      <strong>{@score.against(team)}</strong>
      <small>
        if @score.against(team) == 1 { "crossing" } else { "crossings" }
      </small>
    </p>
    if change != 0 {
      <span class="change">"{if change > 0 { "+" } else { "−" }}{change.abs()}"</span>
    }
    <ul aria-label="Crossings against {team.title}">
      <li>
        <svg viewBox="-20 -20 40 40" aria-hidden="true"><Burst team={team}/></svg>
        "{@score.snarls(team)} all {team.name}"
      </li>
      <li>
        <svg viewBox="-16 -16 32 32" aria-hidden="true"><Bead/></svg>
        "{@score.shared} shared"
      </li>
    </ul>
  </div>
}
