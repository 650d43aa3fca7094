// One try at a puzzle. Like a game, it's recorded as its moves, and the rest is worked out.
import json { Json }
import ./book { PuzzleNumber, puzzle_at }
import ./game { Game, Move }
import ./goal { Goal }
import ./record { Replay }
import ./stars { Award }
import ./words

// The person's moves are at the even places. Help is a Hint or an Undo.
pub data Attempt { puzzle: PuzzleNumber, moves: List<Move>, had_help: Bool }
pub Attempt is Json

pub fn Attempt.new(puzzle: PuzzleNumber) -> Attempt {
  Attempt { puzzle, moves: [], had_help: false }
}

// Where these moves lead, or none if one of them isn't allowed or comes after the result.
spec fn position_after(goal: Goal, start: Game, moves: [Move]) -> Game? {
  last = moves.last() else return start
  before = try position_after(goal, start, moves[..moves.size - 1])
  if goal.verdict(before) is none and before.allows(last) {
    goal.at_next_turn(before, last)
  } else {
    none
  }
}

// Stops at the result, or at a move that isn't allowed.
pub fn Attempt.replay(self) -> Replay {
  spec played = result.reports.size
  spec posed = puzzle_at(@puzzle)
  claim played <= @moves.size
    and position_after(posed.goal(), posed.start(), @moves[..played]) == result.game
  claim if played < @moves.size {
    posed.goal().verdict(result.game) is not none or not result.game.allows(@moves[played])
  }

  goal = puzzle_at(@puzzle).goal()
  var game = puzzle_at(@puzzle).start(), reports = List<Text>()
  spec start = game
  for at, move in @moves {
    invariant reports.size == at and position_after(goal, start, @moves[..at]) == game

    if goal.verdict(game) is not none or not game.allows(move) { break }
    reports.push(words.report(game, move))
    game = goal.at_next_turn(game, move)
  }

  Replay { game, reports }
}

// The try as it was just before the person's latest move, or none if they haven't made one.
pub fn Attempt.taken_back(self) -> Attempt? {
  claim (result is none) == @moves.is_empty()
  claim if result is some(earlier) {
    kept = earlier.moves.size
    earlier.puzzle == @puzzle
      and earlier.had_help
      and kept % 2 == 0
      and @moves.size - 2 <= kept < @moves.size
      and earlier.moves == @moves[..kept]
  }

  if @moves.is_empty() { return none }
  Attempt { puzzle: @puzzle, moves: @moves[..(@moves.size - 1) / 2 * 2], had_help: true }
}

pub fn Attempt.award(self) -> Award? {
  claim (result is not none) == (puzzle_at(@puzzle).goal().verdict(@replay().game) == :solved)
  claim if result is some(given) {
    given.puzzle == @puzzle and (given.star == :gold) == not @had_help
  }

  if puzzle_at(@puzzle).goal().verdict(@replay().game) != :solved { return none }
  Award { puzzle: @puzzle, star: if @had_help { :silver } else { :gold } }
}
