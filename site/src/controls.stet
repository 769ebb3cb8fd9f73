// The buttons, and the keys that do the same things.
import icons { Icon }
import widgets/shortcuts { Command }
import ./hand
import ./opponent { choose }
import ./session

type Order = hint | undo | put_down

const commands: List<Command<Order>> = [
  Command { id: Order.put_down, label: "Put someone down", keys: "escape" },
  Command { id: Order.hint, label: "Hint", keys: "h" },
  Command { id: Order.undo, label: "Undo", keys: "u" },
]

var listener = shortcuts.Listener()

pub fn press_key(event: KeyEvent) {
  if @listener.press(event, commands) is some(order) { obey(order) }
}

// Every order ends any gesture first, since the game may be about to change under it.
fn obey(order: Order) {
  hand.put_down()
  match order {
    :hint => give_hint()
    :undo => session.undo()
    :put_down => {}
  }
}

fn give_hint() {
  if not session.is_players_turn { return }
  step = choose(session.game, :crafty) else return
  hand.suggest(step)
  Window.focus("person-{step.person}")
}

pub view GameButtons() {
  <div class="game-buttons">
    <button disabled={not session.is_players_turn} on.click={obey(:hint)}>
      <Icon name={icons.lightbulb}/>"Hint"
    </button>
    <button disabled={session.last_players_turn is none} on.click={obey(:undo)}>
      <Icon name={icons.undo_2}/>"Undo"
    </button>
  </div>
}
