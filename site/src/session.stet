// The game that's being played. Each tab keeps its own, and a new tab resumes the last one played.
import storage
import worker
import ./duel { Chooser, Duel }
import ./knot { Step }
import ./opponent { Level, choose }
import ./record { Record, Setup, to_resume }
import ./score { Team, score_of }

// The search is quick, so the page waits for long enough that its turn can be followed.
const pause_for_thought = 1200ms
const pause_before_opening = 2400ms

// A search takes a fraction of this, so a worker that's silent for longer has probably not loaded.
const longest_wait_for_worker = 5s

const first_game = Record { setup: Setup { knot: 1, opponent: :crafty } }

live saved = storage.slot("game", first_game)
live saved_in_tab = storage.slot("tab-game", first_game, area: :session)

var duel = Duel.resumed(to_resume(@saved_in_tab.found, @saved.value))
var looking_back_to: Size? = none

pub live setup = @duel.setup
pub live game = @duel.game

// The game as the page shows it, which is an earlier state while someone looks back.
pub live shown = if @looking_back_to is some(turn) { @game.rewound(turn) } else { @game }
pub live shows_ending = @outcome is not none and @shown.turns.size == @game.turns.size

pub live outcome = @game.outcome()

pub live spotlight: Team? = if @shows_ending {
  score_of(@game.knot).cleaner()
} else {
  @shown.mover()
}

pub live thinker: Level? = if @outcome is none { @setup.level_of(@game.mover()) } else { none }
pub live is_players_turn = @outcome is none and @thinker is none

pub live last_players_turn = @duel.last_players_turn()

pub fn start(chosen: Setup) {
  @looking_back_to = none
  @duel = Duel(chosen)
  save()
}

pub fn offer(step: Step, chooser: Chooser) {
  @duel.offer(step, chooser)
  save()
}

pub fn undo() {
  if @last_players_turn is none { return }
  @looking_back_to = none
  @duel.undo()
  save()
}

pub fn look_back_to(turn: Size) { @looking_back_to = turn }

fn save() { @saved.set(@duel.record()) }

// This also runs when the page opens, since a game that has only been resumed is this tab's too.
task save_in_tab {
  restart on @duel

  @saved_in_tab.set(@duel.record())
}

task take_pages_turn {
  restart on @game, @thinker

  level = @thinker else return
  position = @game
  await sleep(if position.turns.is_empty() { pause_before_opening } else { pause_for_thought })

  // If no worker answers, the page does its own thinking.
  answer = await race(
    () => await worker.run(() => choose(position, level)),
    () => {
      await sleep(longest_wait_for_worker)
      none
    },
  )

  choice = answer else choose(position, level)
  offer(choice else panic("the page only thinks while the game goes on"), :page)
}
