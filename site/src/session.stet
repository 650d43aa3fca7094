// The game or the puzzle that's being played, and all that can change it.
import storage
import ./attempt { Attempt }
import ./book { PuzzleNumber, puzzle_at }
import ./game { Game, Move }
import ./herd { Horse, Side }
import ./organ
import ./planner { choose_move }
import ./record { Record, Setup }
import ./replay { Replay, Report }
import ./solver { best_defense, solving_move }
import ./trophies
import ./tunes

// Each tab keeps its own game through a reload. A new tab opens on the game that a person changed
// last.
live latest_save = storage.slot("game", Record {})
live own_save = storage.slot("game", Record {}, area: :session, shows_notice: false)

var record = @own_save.found else @latest_save.value
pub live setup = @record.setup

// While there's an attempt, its puzzle is on the board and `record` waits. Only this tab knows of
// it.
live attempt_save = storage.slot<Attempt?>("puzzle", none, area: :session)
var attempt = @attempt_save.value
pub live puzzle = @attempt?.puzzle
pub live goal = @puzzle.map(number => puzzle_at(number).goal())

pub var game = @setup.start()
pub live verdict = @goal?.verdict(@game)
pub live star = if @verdict == :solved { @attempt?.award()?.star } else { none }
pub live is_over = @verdict is not none or @game.is_over()
pub live mover = if @is_over { none } else { @game.mover() }
pub live page_side = @goal?.side.other() else @setup.page_side

// While something moves, `game` is still as it was, and the picture is this far on to the next.
pub var upcoming: Game? = none
pub var progress = 0.0

pub var chosen: Horse? = none
pub var hint: Move? = none

// Hint has been asked, and no move solves the puzzle.
pub var is_hopeless = false

// The move that the pointer or the focus is resting on.
pub var considered: Move? = none

pub var reports: List<Report> = []

// How many times a game or a puzzle has been begun, or gone back to, since the page opened.
pub var arrivals = 0

// The live game is where a replay of its record would be, once what's moving has come to rest. A
// replay is too slow to run at every frame, so this is tried as each glide begins and ends.
tested claim if @progress == 0.0 and @attempt is none {
  @record.replay() == Replay {
    moves: @record.moves,
    reports: @reports,
    game: (@upcoming else @game).after_rings(),
  }
}

tested claim if @progress == 0.0 and @attempt is some(attempt) and @goal is some(goal) {
  attempt.replay() == Replay {
    moves: attempt.moves,
    reports: @reports,
    game: goal.after_rings(@upcoming else @game),
  }
}

// The side that a person can move just now.
pub live playable_side = if play_out.running { none } else { @mover }

// The side whose horses the controls show.
pub live seated_side = @page_side?.other() else @game.mover() else @game.winner() else Side.children

pub live can_undo = if @attempt is some(attempt) {
  attempt.taken_back() is not none
} else {
  @record.taken_back() is not none
}

pub fn can_play(move: Move) -> Bool { @playable_side is not none and @game.allows(move) }

pub fn can_choose(horse: Horse) -> Bool {
  @playable_side == horse.side and @game.stall(horse) is not none
}

pub fn is_ready(horse: Horse) -> Bool { can_choose(horse) and @game.can_score(horse) }

pub fn let_go() {
  @chosen = none
  @hint = none
  @is_hopeless = false
  @considered = none
}

pub fn consider(move: Move?) {
  @considered = if move is some(offered) and can_play(offered) { move } else { none }
}

// Choosing a horse again lets it go.
pub fn choose(horse: Horse) {
  if not can_choose(horse) { return }
  was_chosen = @chosen == horse
  let_go()
  if not was_chosen { @chosen = horse }
}

pub fn suggest() {
  if @playable_side is none { return }
  if edit @attempt is some(attempt) {
    attempt.had_help = true
    save()
  }

  @hint = if @goal is some(goal) { solving_move(goal, @game) } else { choose_move(@game, :cunning) }
  @is_hopeless = @hint is none
  @chosen = @hint?.horse()
  @considered = @hint
}

pub fn play(move: Move) {
  if can_play(move) { play_out(move) }
}

fn save() {
  if @attempt is some(attempt) {
    @attempt_save.set(attempt)
    trophies.reward(attempt)
  } else {
    @own_save.set(@record)
    @latest_save.set(@record)
  }
}

fn save_move(move: Move) {
  if edit @attempt is some(attempt) {
    attempt.moves.push(move)
    save()
    return
  }

  // The page may be answering in a game that a person has since left for another. A tab that was
  // frozen hasn't heard of that one, so the save is read again.
  @latest_save.read_again()
  is_latest = @mover != @page_side or @latest_save.found == @record
  @record.moves.push(move)
  if is_latest { save() } else { @own_save.set(@record) }
}

task resume_saved_game {
  // The game is this tab's from now on, even if another tab saves before anyone moves here.
  @own_save.set(@record)
  if copy @attempt is some(attempt) {
    resume_attempt(attempt)

    // A star takes a moment to reach the disk, and the reload may have come first.
    trophies.reward(attempt)
  } else {
    resume(copy @record)
  }
}

pub fn start(new_setup: Setup) {
  resume(Record { setup: new_setup })
  save()
  @arrivals += 1
}

pub fn start_puzzle(number: PuzzleNumber) {
  resume_attempt(Attempt(number))
  save()
  @arrivals += 1
}

// The game hasn't changed, so it isn't saved as the latest.
pub fn return_to_game() {
  resume(copy @record)
  @arrivals += 1
}

pub fn undo() {
  if @attempt is some(attempt) {
    resume_attempt(attempt.taken_back() else return)
  } else {
    resume(@record.taken_back() else return)
  }

  save()
}

fn resume(from: Record) {
  if @attempt.take() is not none { @attempt_save.set(none) }
  replay = from.replay()
  @record = Record { setup: from.setup, moves: replay.moves }
  go_on_from(replay)
}

fn resume_attempt(from: Attempt) {
  replay = from.replay()
  @attempt = Attempt { ..from, moves: replay.moves }
  go_on_from(replay)
}

fn go_on_from(replay: Replay) {
  @reports = replay.reports
  let_go()
  settle_on(replay.game)
  play_out(none)
}

// Shows a person's move if there is one, and all that follows until a person has to move again.
action play_out(opening: Move?) {
  restart if running

  if opening is some(move) { await show_move(move) }
  while not @is_over {
    match @game.turn {
      :rings => await show_rings_turning()
      :side(side) if side == @page_side => {
        // An answer that came at once would be easy to miss.
        await sleep(400ms)
        await show_move(pages_move() else never)
      }
      :side(_) => return
    }
  }
}

fn pages_move() -> Move? {
  if @goal is some(goal) { best_defense(goal, @game) } else { choose_move(@game, @setup.skill) }
}

table duration_of(move: Move) -> Duration {
  :shift(_, _) => 500ms
  :brake(_)    => 500ms
  :bolt(_)     => 1300ms
}

fn show_move(move: Move) {
  let_go()
  save_move(move)
  @reports.push(Report(@game, move))
  organ.play(tunes.tune_of(@game, move))
  after = @game.after_move(move)

  // A brake shows at once, so that there's time to notice it.
  if move is :brake(_) {
    await jump_to(after, duration_of(move))
  } else {
    await glide_to(after, duration_of(move))
  }

  is_cheered = if @goal is none { @game.winner() is not none } else { @verdict == :solved }
  if is_cheered { organ.play(tunes.fanfare) }
}

fn show_rings_turning() {
  organ.play(tunes.waltz_of(@game.round))
  await glide_to(@game.after_rings(), 1200ms)
}

fn jump_to(after: Game, pause: Duration) {
  settle_on(after)
  await sleep(pause)
}

fn glide_to(after: Game, duration: Duration) {
  if Window.matches_media("(prefers-reduced-motion: reduce)") {
    await jump_to(after, duration)
    return
  }

  @upcoming = after
  start = await Window.next_frame()
  while @progress < 1.0 {
    now = await Window.next_frame()
    @progress = min((now - start) / F64(duration.ms()), 1.0)
  }

  settle_on(after)
}

fn settle_on(settled: Game) {
  @game = settled
  @upcoming = none
  @progress = 0.0
}
