// Whose turn it is in the game or the puzzle that's on the board, and what a person can do there.
import ./attempt { Attempt }
import ./book { PuzzleNumber }
import ./contest { Contest }
import ./game { Move }
import ./herd { Horse, Side }
import ./organ
import ./record { Record, Setup }
import ./replay { Replay, Report }
import ./saves { Author }
import ./scene
import ./tunes
import ./words { Cues }

pub var contest = saves.found()

// This is the game's, even while a puzzle is on the board.
pub live setup = saves.record.setup

pub live verdict = @contest.verdict(scene.game)
pub live is_over = @verdict is not none or scene.game.is_over()
pub live mover = if @is_over { none } else { scene.game.mover() }
live page_side = @contest.page_side()

pub var chosen: Horse? = none
pub var hint: Move? = none

// Hint has been asked, and no move solves the puzzle.
var is_hopeless = false

// The move that the pointer or the focus is resting on.
pub var considered: Move? = none

pub var reports: List<Report> = []

// How many times a game or a puzzle has been begun, or gone back to, since the page opened.
pub var arrivals = 0

// The live game is where a replay of its record would be, once what's moving has come to rest. A
// replay is too slow to run at every frame, so this is tried as each glide begins and ends.
tested claim if scene.progress == 0.0 and @contest is :game(record) {
  record.replay() == Replay {
    moves: record.moves,
    reports: @reports,
    game: (scene.upcoming else scene.game).after_rings(),
  }
}

tested claim if scene.progress == 0.0 and @contest is :puzzle(attempt, goal) {
  attempt.replay() == Replay {
    moves: attempt.moves,
    reports: @reports,
    game: goal.after_rings(scene.upcoming else scene.game),
  }
}

// The side that a person can move just now.
pub live playable_side = if play_out.running { none } else { @mover }

// The side whose horses the controls show.
pub live seated_side =
  @page_side?.other() else scene.game.mover() else scene.game.winner() else Side.children

pub live cues = Cues {
  hint: @hint,
  is_hopeless: @is_hopeless,
  verdict: @verdict,
  playable_side: @playable_side,
  page_side: @page_side,
}

pub live can_undo = @contest.taken_back() is not none

pub fn can_play(move: Move) -> Bool { @playable_side is not none and scene.game.allows(move) }

pub fn can_choose(horse: Horse) -> Bool {
  @playable_side == horse.side and scene.game.stall(horse) is not none
}

pub fn is_ready(horse: Horse) -> Bool { can_choose(horse) and scene.game.can_score(horse) }

pub fn let_go() {
  @chosen = none
  @hint = none
  @is_hopeless = false
  @considered = none
}

pub fn consider(move: Move?) {
  @considered = if move is some(offered) and can_play(offered) { move } else { none }
}

// Choosing a horse again lets it go.
pub fn choose(horse: Horse) {
  if not can_choose(horse) { return }
  was_chosen = @chosen == horse
  let_go()
  if not was_chosen { @chosen = horse }
}

pub fn suggest() {
  if @playable_side is none { return }
  if @contest.marked_as_helped() is some(helped) {
    @contest = helped
    saves.keep(@contest, :person)
  }

  @hint = @contest.hint(scene.game)
  @is_hopeless = @hint is none
  @chosen = @hint?.horse()
  @considered = @hint
}

pub fn play(move: Move) {
  if can_play(move) { play_out(move) }
}

task resume_saved_contest { resume(@contest, :nobody) }

pub fn start(new_setup: Setup) { arrive_at(:game(Record { setup: new_setup }), :person) }

pub fn start_puzzle(number: PuzzleNumber) {
  arrive_at(Contest.of_attempt(Attempt(number)), :person)
}

pub fn return_to_game() { arrive_at(:game(saves.record), :nobody) }

fn arrive_at(contest: Contest, author: Author) {
  resume(contest, author)
  @arrivals += 1
}

pub fn undo() {
  if @contest.taken_back() is some(earlier) { resume(earlier, :person) }
}

// Puts this on the board, with as many of its moves as can be played, and plays on from there.
fn resume(contest: Contest, author: Author) {
  replay = contest.replay()
  @contest = contest.with_moves(replay.moves)
  saves.keep(@contest, author)
  @reports = replay.reports
  let_go()
  scene.settle_on(replay.game)
  play_out(none)
}

// Shows a person's move if there is one, and all that follows until a person has to move again.
action play_out(opening: Move?) {
  restart if running

  if opening is some(move) { await make_move(move, :person) }
  while not @is_over {
    match scene.game.turn {
      :rings => await scene.show_rings_turning()
      :side(side) if side == @page_side => {
        // An answer that came at once would be easy to miss.
        await sleep(400ms)
        await make_move(@contest.pages_move(scene.game) else never, :page)
      }
      :side(_) => return
    }
  }
}

fn make_move(move: Move, author: Author) {
  let_go()
  @contest = @contest.with_moves(@contest.moves() + [move])
  saves.keep(@contest, author)
  @reports.push(Report(scene.game, move))
  await scene.show_move(move)
  if @contest.earns_fanfare(scene.game) { organ.play(tunes.fanfare) }
}
