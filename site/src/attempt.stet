// One try at a puzzle. Like a game, it's recorded as its moves, and the rest is worked out.
import json { Json }
import ./book { PuzzleNumber, puzzle_at }
import ./game { Move }
import ./replay { Replay, before_persons_latest, position_after }
import ./stars { Award }

// The person moves first. Help is a Hint or an Undo.
pub data Attempt { puzzle: PuzzleNumber, moves: List<Move>, had_help: Bool }
pub Attempt is Json

pub fn Attempt.new(puzzle: PuzzleNumber) -> Attempt {
  Attempt { puzzle, moves: [], had_help: false }
}

// Stops at the result, or at a move that isn't allowed.
pub fn Attempt.replay(self) -> Replay {
  spec played = result.moves.size
  spec posed = puzzle_at(@puzzle)
  claim played <= @moves.size and result.moves == @moves[..played]
  claim position_after(posed.start(), posed.goal(), @moves[..played]) == result.game
  claim if played < @moves.size {
    posed.goal().verdict(result.game) is not none or not result.game.allows(@moves[played])
  }

  start = puzzle_at(@puzzle).start()
  Replay(start, puzzle_at(@puzzle).goal_from(start), @moves)
}

// The try as it was just before the person's latest move, or none if they haven't made one.
pub fn Attempt.taken_back(self) -> Attempt? {
  claim (result is none) == @moves.is_empty()
  claim if result is some(earlier) {
    kept = earlier.moves.size
    earlier.puzzle == @puzzle
      and earlier.had_help
      and kept % 2 == 0
      and @moves.size - 2 <= kept < @moves.size
      and earlier.moves == @moves[..kept]
  }

  Attempt {
    puzzle: @puzzle,
    moves: try before_persons_latest(@moves, :person_first),
    had_help: true,
  }
}

pub fn Attempt.award(self) -> Award? {
  claim (result is not none) == (puzzle_at(@puzzle).goal().verdict(@replay().game) == :solved)
  claim if result is some(given) {
    given.puzzle == @puzzle and (given.star == :gold) == not @had_help
  }

  if puzzle_at(@puzzle).goal().verdict(@replay().game) != :solved { return none }
  Award { puzzle: @puzzle, star: if @had_help { :silver } else { :gold } }
}
