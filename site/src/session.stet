// The game that's being played, and all that can change it.
import storage
import ./deal { deal }
import ./game { Game, Move }
import ./herd { Horse, Side }
import ./organ
import ./planner { choose_move }
import ./record { Record, Replay, Setup }
import ./tunes
import ./words

// Each tab keeps its own game through a reload. A new tab opens on the game that changed last.
live latest_save = storage.slot("game", Record {})
live own_save = storage.slot("game", Record {}, area: :session, shows_notice: false)

var record = @own_save.found else @latest_save.value
pub live setup = @record.setup
pub var game = deal(@setup.meadow)

// While something moves, `game` is still as it was, and the picture is this far on to the next.
pub var upcoming: Game? = none
pub var progress = 0.0

pub var chosen: Horse? = none
pub var hint: Move? = none

// The move that the pointer or the focus is resting on.
pub var considered: Move? = none

pub var reports: List<Text> = []

// The live game is where a replay of its record would be, once what's moving has come to rest. A
// replay is too slow to run at every frame, so this is tried as each glide begins and ends.
tested claim if @progress == 0.0 {
  @record.replay() == Replay { game: (@upcoming else @game).after_rings(), reports: @reports }
}

// The side that a person can move just now.
pub live playable_side = if play_out.running { none } else { @game.mover() }

// The side whose horses the controls show.
pub live seated_side =
  @setup.page_side?.other() else @game.mover() else @game.winner() else Side.children

pub live can_undo = @record.taken_back() is not none

pub fn can_play(move: Move) -> Bool { @playable_side is not none and @game.allows(move) }

pub fn can_choose(horse: Horse) -> Bool {
  @playable_side == horse.side and @game.stall(horse) is not none
}

pub fn is_ready(horse: Horse) -> Bool { can_choose(horse) and @game.can_score(horse) }

pub fn let_go() {
  @chosen = none
  @hint = none
  @considered = none
}

pub fn consider(move: Move?) {
  @considered = if move is some(offered) and can_play(offered) { move } else { none }
}

// Choosing a horse again lets it go.
pub fn choose(horse: Horse) {
  if not can_choose(horse) { return }
  was_chosen = @chosen == horse
  let_go()
  if not was_chosen { @chosen = horse }
}

pub fn suggest() {
  if @playable_side is none { return }
  @hint = choose_move(@game, :cunning)
  @chosen = @hint?.horse()
  @considered = @hint
}

pub fn play(move: Move) {
  if can_play(move) { play_out(move) }
}

fn save() {
  @own_save.set(@record)
  @latest_save.set(@record)
}

task resume_saved_game {
  // The game is this tab's from now on, even if another tab saves before anyone moves here.
  @own_save.set(@record)
  resume(copy @record)
}

pub fn start(new_setup: Setup) {
  resume(Record { setup: new_setup })
  save()
}

pub fn undo() {
  earlier = @record.taken_back() else return
  resume(earlier)
  save()
}

fn resume(from: Record) {
  replay = from.replay()
  @record = Record { setup: from.setup, moves: from.moves[..replay.reports.size] }
  @reports = replay.reports
  let_go()
  settle_on(replay.game)
  play_out(none)
}

// Shows a person's move if there is one, and all that follows until a person has to move again.
action play_out(opening: Move?) {
  restart if running

  if opening is some(move) { await show_move(move) }
  while not @game.is_over() {
    match @game.turn {
      :rings => await show_rings_turning()
      :side(side) if side == @setup.page_side => {
        // An answer that came at once would be easy to miss.
        await sleep(400ms)
        await show_move(choose_move(@game, @setup.skill) else never)
      }
      :side(_) => return
    }
  }
}

table duration_of(move: Move) -> Duration {
  :shift(_, _) => 500ms
  :brake(_)    => 500ms
  :bolt(_)     => 1300ms
}

fn show_move(move: Move) {
  let_go()
  @record.moves.push(move)
  save()
  @reports.push(words.report(@game, move))
  organ.play(tunes.tune_of(@game, move))
  after = @game.after_move(move)

  // A brake shows at once, so that there's time to notice it.
  if move is :brake(_) {
    await jump_to(after, duration_of(move))
  } else {
    await glide_to(after, duration_of(move))
  }

  if @game.winner() is not none { organ.play(tunes.fanfare) }
}

fn show_rings_turning() {
  organ.play(tunes.waltz_of(@game.round))
  await glide_to(@game.after_rings(), 1200ms)
}

fn jump_to(after: Game, pause: Duration) {
  settle_on(after)
  await sleep(pause)
}

fn glide_to(after: Game, duration: Duration) {
  if Window.matches_media("(prefers-reduced-motion: reduce)") {
    await jump_to(after, duration)
    return
  }

  @upcoming = after
  start = await Window.next_frame()
  while @progress < 1.0 {
    now = await Window.next_frame()
    @progress = min((now - start) / F64(duration.ms()), 1.0)
  }

  settle_on(after)
}

fn settle_on(settled: Game) {
  @game = settled
  @upcoming = none
  @progress = 0.0
}
