// The page takes its own turns.
import worker
import ./opponent { Level, choose }
import ./session

// The search is quick, so the page waits for long enough that its turn can be followed.
const pause_for_thought = 1200ms
const pause_before_opening = 2400ms

// A search takes a fraction of this, so a worker that's silent for longer has probably not loaded.
const longest_wait_for_worker = 5s

// The level that's thinking, or none if it isn't the page's turn.
pub live thinker: Level? = if session.stop is none {
  session.duel.level_of(session.game.mover())
} else {
  none
}

task take_pages_turn {
  restart on session.game, @thinker

  level = @thinker else return
  position = session.game
  await sleep(if position.turns.is_empty() { pause_before_opening } else { pause_for_thought })

  // If no worker answers, the page does its own thinking.
  answer = await race(
    () => await worker.run(() => choose(position, level)),
    () => {
      await sleep(longest_wait_for_worker)
      none
    },
  )

  choice = answer else choose(position, level)
  session.offer(choice else panic("the page only thinks while the game goes on"), :page)
}
