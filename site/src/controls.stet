// The buttons, and the keys that do the same things.
import icons { Icon }
import widgets/dialog
import widgets/shortcuts { Command }
import ./hand
import ./lobby { Lobby }
import ./opponent { hint }
import ./rules_sheet { FullRules }
import ./session
import ./setup { Setup }
import ./shown

type Order = hint | undo | put_down | show(Sheet) | start(Setup) | second_leg
type Sheet = lobby | rules

// This isn't a constant, because app.stet's claim couldn't then see that its keys are valid.
fn commands() -> List<Command<Order>> {
  [
    Command { id: Order.put_down, label: "Put someone down", keys: "escape" },
    Command { id: Order.hint, label: "Hint", keys: "h" },
    Command { id: Order.undo, label: "Undo", keys: "u" },
    Command { id: Order.show(:lobby), label: "New game", keys: "n" },
    Command { id: Order.show(:rules), label: "How to play", keys: "?" },
  ]
}

var sheet: Sheet? = none
var listener = shortcuts.Listener()

// A key that's held down counts once, since what Undo takes back is gone for good.
pub fn press_key(event: KeyEvent) {
  if @listener.press(event, commands()) is some(order) and not event.repeat { obey(order) }
}

// Every order ends any gesture first, since the game may be about to change under it.
fn obey(order: Order) {
  hand.put_down()
  @sheet = none
  match order {
    :hint => give_hint()
    :undo => session.undo()
    :show(wanted) => @sheet = wanted
    :start(setup) => start(setup)
    :second_leg => session.start_second_leg()
    :put_down => {}
  }
}

action start(setup: Setup) {
  skip if running

  if session.duel.is_under_way() and not await agrees_to_give_up() { return }
  session.start(setup)
}

fn agrees_to_give_up() -> Bool {
  kind = if session.setup.is_match { "match" } else { "game" }
  await dialog.confirm(
    "Give up this {kind}?",
    detail: "It isn't finished, and it will be lost if you start another.",
    accept: "Give it up",
    decline: "Keep playing",
    is_destructive: true,
  )
}

fn give_hint() {
  if not session.is_players_turn { return }
  step = hint(session.game) else panic("it's only a player's turn if there's a step")
  session.note_hint()
  hand.suggest(step)
  Window.focus("person-{step.person}")
}

// The button that goes on has a place of its own, which is empty during play. So a second tap
// there does nothing, however late it comes.
pub view GameButtons() {
  <div class="game-buttons">
    <button disabled={not session.is_players_turn} on.click={obey(:hint)}>
      <Icon name={icons.lightbulb}/>"Hint"
    </button>
    <button disabled={session.last_players_turn is none} on.click={obey(:undo)}>
      <Icon name={icons.undo_2}/>"Undo"
    </button>
    <button on.click={obey(:show(:lobby))}><Icon name={icons.shuffle}/>"New game"</button>
    match shown.stage.stop() {
      none => {}
      some(:between_legs) => <button class="primary" on.click={obey(:second_leg)}>
        "Second leg"
      </button>
      some(:ending(_)) => {
        <button class="primary" on.click={obey(:start(session.setup.with_next_knot()))}>
          "Next knot"
        </button>
      }
    }
  </div>
}

pub view RulesButton() {
  <button class="ghost" on.click={obey(:show(:rules))}>
    <Icon name={icons.book_open}/>"Rules"
  </button>
}

pub view Sheets() {
  if @sheet == :lobby {
    <Lobby
      suggested={session.setup.with_next_knot()}
      on.start={obey(:start(value))}
      on.close={@sheet = none}
    />
  } else if @sheet == :rules {
    <FullRules on.close={@sheet = none}><shortcuts.Sheet commands={commands()}/></FullRules>
  }
  <dialog.ConfirmDialog/>
}
