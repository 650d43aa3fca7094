// Plays a puzzle perfectly, from either side. A puzzle is short enough to search to its end.
import ./game { Game, Move }
import ./goal { Goal }
import ./planner { likeliest_moves_first }

// Whether the puzzle can be solved within this many turns, whatever the page does.
fn can_force(goal: Goal, game: Game, turns: Int) -> Bool {
  if goal.verdict(game) is some(verdict) { return verdict == :solved }
  if turns <= 0 { return false }

  // The person needs just one move that works, and the page just one that spoils it.
  is_persons_turn = game.mover() == goal.side
  for move in likeliest_moves_first(game) {
    if can_force(goal, goal.at_next_turn(game, move), turns - 1) == is_persons_turn {
      return is_persons_turn
    }
  }

  not is_persons_turn
}

// A move that solves the puzzle against every defense, if there is one.
pub fn solving_move(goal: Goal, game: Game) -> Move? {
  for move in likeliest_moves_first(game) {
    if can_force(goal, goal.at_next_turn(game, move), goal.turns_left(game) - 1) { return move }
  }

  none
}

// The answer that holds out for the most turns. One that holds out for them all spoils the puzzle.
pub fn best_defense(goal: Goal, game: Game) -> Move? {
  answers = likeliest_moves_first(game)
  for turns in reverse 0..goal.turns_left(game) {
    for answer in answers {
      if not can_force(goal, goal.at_next_turn(game, answer), turns) { return answer }
    }
  }

  answers.first()
}
