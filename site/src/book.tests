import ./solver { best_defense, solving_move }
import ./words

// This shares nothing with the solver, or with the goal's verdict. It says whether `move` keeps the
// goal in reach against every defense, with `left` moves to go, this one included.
fn works(aim: Aim, game: Game, move: Move, left: Int) -> Bool {
  side = game.mover() else panic("it's nobody's turn")
  moved = game.at_next_turn(move)
  if moved.winner() == side { return true }
  if aim == :get_home and moved.score(side) > game.score(side) { return true }
  if aim != :keep_out and left == 1 { return false }
  moved.legal_moves().all(answer => {
    next = moved.at_next_turn(answer)
    if aim == :keep_out and next.score(side.other()) > game.score(side.other()) { return false }
    left == 1 or next.legal_moves().any(later => works(aim, next, later, left - 1))
  })
}

fn solutions(puzzle: Puzzle, move_limit: Int) -> List<Move> {
  start = puzzle.start()
  start.legal_moves().filter(move => works(puzzle.aim, start, move, move_limit))
}

const first_moves: List<Move> = [
  :bolt(:comet), :shift(:maple, :outward), :shift(:toffee, :outward),
  :shift(:dot, :inward), :brake(:outer), :brake(:outer),
  :brake(:middle), :bolt(:toffee), :brake(:outer),
  :bolt(:dot), :shift(:comet, :inward), :bolt(:comet),
  :bolt(:major), :bolt(:pip), :brake(:inner),
  :shift(:major, :outward), :brake(:outer), :shift(:dot, :outward),
]

test "legal play reaches each puzzle, just one first move solves it, and no fewer moves do" {
  set_time_limit(120s)
  number = each(1..=18)
  puzzle = puzzle_at(number)
  expect puzzle.start().moves_made() == puzzle.opening.size
  expect solutions(puzzle, puzzle.move_limit) == [first_moves[number - 1]]
  if puzzle.aim != :keep_out and puzzle.move_limit > 1 {
    expect solutions(puzzle, puzzle.move_limit - 1) == []
  }
}

fn hints_solve(goal: Goal, game: Game) -> Bool {
  if goal.verdict(game) is some(verdict) { return verdict == :solved }
  if game.mover() != goal.side {
    return game.legal_moves().all(answer => hints_solve(goal, goal.at_next_turn(game, answer)))
  }

  solving_move(goal, game) is some(move) and hints_solve(goal, goal.at_next_turn(game, move))
}

test "following the hints solves each puzzle against every defense" {
  set_time_limit(120s)
  puzzle = puzzle_at(each(1..=18))
  expect hints_solve(puzzle.goal(), puzzle.start())
}

test "each chapter has one aim, both sides and three meadows or more, with the shortest first" {
  aim = each(Aim.all)
  chapter = puzzles[6 * Int(aim)..6 * Int(aim) + 6]
  expect chapter.all(puzzle => puzzle.aim == aim)
  expect Set.of(chapter.map(puzzle => puzzle.goal().side)).size == 2
  expect Set.of(chapter.map(puzzle => puzzle.meadow)).size >= 3
  lengths = chapter.map(puzzle => puzzle.move_limit)
  expect lengths == lengths.sorted()
}

test "each puzzle has its own title, and a lesson of one sentence" {
  expect Set.of(puzzles.map(puzzle => puzzle.title)).size == 18
  expect puzzles.all(puzzle => puzzle.lesson.find('.') == puzzle.lesson.size - 1)
}

fn after(number: PuzzleNumber, moves: [Move]) -> Game {
  var game = puzzle_at(number).start()
  for move in moves { game = game.at_next_turn(move) }
  game
}

fn answer_to(number: PuzzleNumber, moves: [Move]) -> Move? {
  best_defense(puzzle_at(number).goal(), after(number, moves))
}

test "in puzzle 3, Toffee scores if the middle ring is braked, and otherwise Comet does" {
  game = after(3, [:shift(:toffee, :outward)])
  for answer in game.legal_moves() {
    next = game.at_next_turn(answer)
    expect next.preview(if answer == :brake(:middle) { :toffee } else { :comet })?.ending
      == :through(:sun)
  }

  expect answer_to(3, [:brake(:inner)]) == :brake(:middle)
}

test "a cooling brake decides puzzles 4 and 6" {
  expect not after(4, [:shift(:dot, :inward)]).allows(:brake(:middle))
  game = after(6, [:brake(:outer), :brake(:inner), :shift(:dot, :outward)])
  expect words.outlook(game, :dot) == "Star in 1" and not game.allows(:brake(:outer))
}

test "a horse that's due back decides puzzles 5 and 9" {
  expect words.outlook(after(5, []), :duke) == "Back in 1"
    and after(5, [:brake(:outer)]).can_score(:duke)
  expect words.outlook(after(9, []), :pip) == "Back in 1"
    and answer_to(9, [:shift(:duke, :inward)]) == :bolt(:pip)
}

test "a block decides puzzle 8, where Duke goes through the Star gate after any other move" {
  start = after(8, [])
  expect start.brake(:inner) == :cooling and start.can_score(:comet)
  expect words.outlook(start, :maple) == "Back in 2"
  for move in start.legal_moves().filter(other => other != :bolt(:toffee)) {
    expect answer_to(8, [move]) == :bolt(:duke)
    expect after(8, [move, :bolt(:duke)]).place(:duke) == :home(:star)
  }
}

test "a shut gate decides puzzle 10" {
  expect words.bolt_outlook(after(10, [:bolt(:dot)]), :duke) == "Gate is shut"
}

test "in puzzle 12, an early bolt blocks Velvet and leaves the brake for Maple" {
  game = after(12, [:bolt(:comet), :shift(:velvet, :outward)])
  expect (words.outlook(game, :velvet), words.outlook(game, :maple)) == ("Blocked", "Moon in 1")
}

test "in puzzle 15, a rival rides round and blocks unless the inner ring is braked" {
  game = after(15, [:brake(:middle)])
  some(:bolt(blocker)) = answer_to(15, [:brake(:middle)]) else panic("nobody blocked")
  expect game.stall(blocker)?.ring == :inner
  expect words.outlook(game.at_next_turn(:bolt(blocker)), :duke) == "Blocked"
}

test "in puzzle 16, Major and then Duke go through, whatever the page does" {
  game = after(16, [:shift(:major, :outward)])
  for answer in game.legal_moves() {
    scored = game.at_next_turn(answer).at_next_turn(:bolt(:major))
    expect scored.place(:major) == :home(:moon)
    for last in scored.legal_moves() {
      expect scored.at_next_turn(last).at_next_turn(:bolt(:duke)).place(:duke) == :home(:heart)
    }
  }

  expect answer_to(16, [:shift(:duke, :inward)]) == :brake(:middle)
}
