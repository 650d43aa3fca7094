// The game as it stands on the board, and the animation and the tune that take it to its next
// state.
import ./game { Game, Move }
import ./organ
import ./saves
import ./tunes

pub var game = saves.record.setup.start()

// While something moves, `game` is still as it was, and the picture is this far on to the next.
pub var upcoming: Game? = none
pub var progress = 0.0

table duration_of(move: Move) -> Duration {
  :shift(_, _) => 500ms
  :brake(_)    => 500ms
  :bolt(_)     => 1300ms
}

pub fn show_move(move: Move) {
  organ.play(tunes.tune_of(@game, move))
  after = @game.after_move(move)

  // A brake shows at once, so that there's time to notice it.
  if move is :brake(_) {
    await jump_to(after, duration_of(move))
  } else {
    await glide_to(after, duration_of(move))
  }
}

pub fn show_rings_turning() {
  organ.play(tunes.waltz_of(@game.round))
  await glide_to(@game.after_rings(), 1200ms)
}

fn jump_to(after: Game, pause: Duration) {
  settle_on(after)
  await sleep(pause)
}

fn glide_to(after: Game, duration: Duration) {
  if Window.matches_media("(prefers-reduced-motion: reduce)") {
    await jump_to(after, duration)
    return
  }

  @upcoming = after
  start = await Window.next_frame()
  while @progress < 1.0 {
    now = await Window.next_frame()
    @progress = min((now - start) / F64(duration.ms()), 1.0)
  }

  settle_on(after)
}

pub fn settle_on(settled: Game) {
  @game = settled
  @upcoming = none
  @progress = 0.0
}
