// The form that sets up a new game. Nothing changes until it's sent.
import widgets/dialog { Dialog }
import ./gallery { Gallery, reveal_knot }
import ./opening { KnotNumber, knot_count }
import ./opponent { Level }
import ./score { Team }
import ./setup { Setup }

table terms(team: Team) -> Str {
  :blue   => "Steps first, and starts one crossing ahead."
  :orange => "Takes the last step, which is easier."
}

pub view Lobby(suggested: Setup, on.start: Setup, on.close) {
  var is_match = suggested.is_match
  var opponent = suggested.opponent
  var your_team = suggested.your_team
  var number: KnotNumber? = suggested.knot

  fn start() {
    knot = @number else return
    on.start(Setup { knot, opponent: @opponent, your_team: @your_team, is_match: @is_match })
  }

  fn reveal_choice() {
    if @number is some(number) { reveal_knot(number) }
  }

  // On a phone the whole form scrolls, and it has to open at its top.
  task show_suggestion {
    reveal_choice()
    Window.scroll_into_view("lobby-title")
  }

  <Dialog class="lobby" aria-label="Set up a game" on.close={on.close()}>
    <form on.submit={start()}>
      <h2 id="lobby-title">"A new game"</h2>
      <div class="terms">
        <fieldset aria-label="What to play">
          <Choice
            group="kind"
            title="One game"
            detail="Twenty turns."
            is_chosen={not @is_match}
            on.choose={@is_match = false}
          />
          <Choice
            group="kind"
            title="A match"
            detail="Two legs, one as each team."
            is_chosen={@is_match}
            on.choose={@is_match = true}
          />
        </fieldset>
        <fieldset>
          <legend>"Play against"</legend>
          for level in Level.all {
            <Choice
              group="opponent"
              title={level.title}
              detail={level.summary}
              is_chosen={@opponent == level}
              on.choose={@opponent = level}
            />
          }
          <Choice
            group="opponent"
            title="A friend"
            detail="Take turns at this screen."
            is_chosen={@opponent is none}
            on.choose={@opponent = none}
          />
        </fieldset>
        <fieldset disabled={@opponent is none}>
          <legend>
            "Your team" if @is_match { <small>" in the first leg"</small> }
          </legend>
          for team in Team.all {
            <div class={team.name}>
              <Choice
                group="team"
                title={team.title}
                detail={terms(team)}
                is_chosen={@your_team == team}
                on.choose={@your_team = team}
              />
            </div>
          }
        </fieldset>
      </div>
      <Gallery level={@opponent} chosen={@number} on.choose={@number = value}/>
      <footer>
        <label>
          "Knot, from 1 to {knot_count}"
          <input inputmode="numeric" value={edit @number} on.input={reveal_choice()}/>
        </label>
        <button type="button" on.click={on.close()}>"Cancel"</button>
        <button class="primary" disabled={@number is none}>"Join hands"</button>
      </footer>
    </form>
  </Dialog>
}

view Choice(group: Literal, title: Str, detail: Str, is_chosen: Bool, on.choose) {
  <label class="choice">
    <input type="radio" name={group} checked={is_chosen} on.change={on.choose()}/>
    <strong>{title}</strong>
    <small>{detail}</small>
  </label>
}
