// The game or match that's being played.
import worker
import ./book_entry { entry_of }
import ./duel { Chooser, Duel }
import ./knot { Step }
import ./looking_back { hindsight_at }
import ./opponent { Level, choose }
import ./saves { fresh_id, save }
import ./score { Team }
import ./shelf
import ./setup { Setup }

// The search is quick, so the page waits for long enough that its turn can be followed.
const pause_for_thought = 1200ms
const pause_before_opening = 2400ms

// A search takes a fraction of this, so a worker that's silent for longer has probably not loaded.
const longest_wait_for_worker = 5s

pub var duel = saves.resumed.duel
var looking_back_to: Size? = none

pub live setup = @duel.setup
pub live game = @duel.game()

// What the page shows, which is an earlier state while someone looks back.
pub live shown_duel = if @looking_back_to is some(moment) { @duel.rewound(moment) } else { @duel }
pub live shown = @shown_duel.game()
pub live shows_ending = @has_stopped and @shown_duel.moment() == @duel.moment()
pub live hindsight = hindsight_at(@duel, @shown_duel.moment())

// Play also stops between a match's legs, when there's no outcome yet.
pub live has_stopped = @game.outcome() is not none
pub live outcome = @duel.outcome()

pub live spotlight: Team? = if @shown.outcome() is none {
  @shown.mover()
} else if @shown_duel.outcome() is some(:won(team)) {
  team
} else {
  none
}

pub live thinker: Level? = if @has_stopped { none } else { @duel.level_of(@game.mover()) }
pub live is_players_turn = not @has_stopped and @thinker is none

pub live last_players_turn = @duel.last_players_turn()

pub fn start(chosen: Setup) {
  @looking_back_to = none
  @duel = Duel(chosen, fresh_id())
  save(@duel)
}

pub fn start_second_leg() {
  @looking_back_to = none
  @duel.start_second_leg()
  save(@duel)
}

pub fn offer(step: Step, chooser: Chooser) {
  // What's entered in the book is what the rules make of a finished match.
  claim before shelf.enter(entered) { entry_of returned some(entered) }

  was_over = @outcome is not none
  @duel.offer(step, chooser)
  if not was_over and entry_of(@duel) is some(entry) { @duel.note_news(shelf.enter(entry)) }
  save(@duel)
}

pub fn undo() {
  if @last_players_turn is none { return }
  @looking_back_to = none
  @duel.undo()
  save(@duel)
}

// A single game has no star to lose, so a hint leaves its save alone.
pub fn note_hint() {
  if not @setup.is_match { return }
  @duel.note_hint()
  save(@duel)
}

pub fn look_back_to(moment: Size) {
  claim never uses Storage

  @looking_back_to = moment
}

task take_pages_turn {
  restart on @game, @thinker

  level = @thinker else return
  position = @game
  await sleep(if position.turns.is_empty() { pause_before_opening } else { pause_for_thought })

  // If no worker answers, the page does its own thinking.
  answer = await race(
    () => await worker.run(() => choose(position, level)),
    () => {
      await sleep(longest_wait_for_worker)
      none
    },
  )

  choice = answer else choose(position, level)
  offer(choice else panic("the page only thinks while the game goes on"), :page)
}
