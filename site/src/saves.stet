// Where games are kept in the browser. Each tab has a save of its own, for a reload, and all of
// them share the latest, for a new tab.
import storage
import ./duel { Duel, GameId }
import ./record { Record, record_of }
import ./resuming { resume }
import ./setup { Setup }

const first_game = Record { setup: Setup { knot: 1, opponent: :crafty } }

live latest = storage.slot("game", first_game)
live own = storage.slot("tab-game", first_game, area: :session)

pub fn fresh_id() -> GameId { Random.below(1 << 48) }

// What this tab opened with. It's a var so that later saves leave it alone.
pub var resumed = resume(@own.found, @latest.value, fresh_id())

// A game that has only been resumed is this tab's too, but it isn't the last one played.
task keep_resumed {
  record = record_of(@resumed.duel)
  if @resumed.must_save_id { @latest.set(record) }
  @own.set(record)
}

pub fn save(duel: Duel) {
  record = record_of(duel)
  @latest.set(record)

  // A second hint in a match changes nothing, though it makes that match the last one played.
  if @own.found != record { @own.set(record) }
}
