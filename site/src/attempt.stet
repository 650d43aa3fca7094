// One try at a puzzle. Like a game, it's recorded as its moves, and the rest is worked out.
import json { Json }
import ./book { PuzzleNumber, puzzle_at }
import ./game { Move }
import ./record { Replay }
import ./stars { Award }
import ./words

// The person's moves are at the even places. Help is a Hint or an Undo.
pub data Attempt { puzzle: PuzzleNumber, moves: List<Move>, had_help: Bool }
pub Attempt is Json

pub fn Attempt.new(puzzle: PuzzleNumber) -> Attempt {
  Attempt { puzzle, moves: [], had_help: false }
}

// Stops at the result, or at a move that isn't allowed.
pub fn Attempt.replay(self) -> Replay {
  goal = puzzle_at(@puzzle).goal()
  var game = puzzle_at(@puzzle).start(), reports = List<Text>()
  for move in @moves {
    if goal.verdict(game) is not none or not game.allows(move) { break }
    reports.push(words.report(game, move))
    game = goal.at_next_turn(game, move)
  }

  Replay { game, reports }
}

// The try as it was just before the person's latest move, or none if they haven't made one.
pub fn Attempt.taken_back(self) -> Attempt? {
  if @moves.is_empty() { return none }
  Attempt { puzzle: @puzzle, moves: @moves[..(@moves.size - 1) / 2 * 2], had_help: true }
}

pub fn Attempt.award(self) -> Award? {
  if puzzle_at(@puzzle).goal().verdict(@replay().game) != :solved { return none }
  Award { puzzle: @puzzle, star: if @had_help { :silver } else { :gold } }
}
