// The game or match that's being played, and every way in which it can change.
import ./book_entry { entry_of }
import ./duel { Chooser, Duel }
import ./knot { Step }
import ./saves { fresh_id, save }
import ./setup { Setup }
import ./shelf
import ./stage { stop_of }

pub var duel = saves.resumed.duel
pub var looking_back_to: Size? = none

pub live setup = @duel.setup
pub live game = @duel.game()
pub live stop = stop_of(@duel)
pub live is_players_turn = @stop is none and @duel.level_of(@game.mover()) is none
pub live last_players_turn = @duel.last_players_turn()

pub fn start(chosen: Setup) {
  @looking_back_to = none
  @duel = Duel(chosen, fresh_id())
  save(@duel)
}

pub fn start_second_leg() {
  @looking_back_to = none
  @duel.start_second_leg()
  save(@duel)
}

pub fn offer(step: Step, chooser: Chooser) {
  // What's entered in the book is what the rules make of a finished match.
  claim before shelf.enter(entered) { entry_of returned some(entered) }

  was_over = @stop is some(:ending(_))
  @duel.offer(step, chooser)
  if not was_over and entry_of(@duel) is some(entry) { @duel.note_news(shelf.enter(entry)) }
  save(@duel)
}

pub fn undo() {
  if @last_players_turn is none { return }
  @looking_back_to = none
  @duel.undo()
  save(@duel)
}

// A single game has no star to lose, so a hint leaves its save alone.
pub fn note_hint() {
  if not @setup.is_match { return }
  @duel.note_hint()
  save(@duel)
}

pub fn look_back_to(moment: Size) {
  claim never uses Storage

  @looking_back_to = moment
}
