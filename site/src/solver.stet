// Plays a puzzle perfectly, from either side. A puzzle is short enough to search to its end.
import ./game { Game, Move }
import ./goal { Goal }
import ./planner { likeliest_moves_first }

// The puzzle can be solved within this many turns, whatever the page does.
spec fn is_forced(goal: Goal, game: Game, turns: Int) -> Bool {
  if goal.verdict(game) is not none or turns <= 0 { return goal.verdict(game) == :solved }
  if game.mover() == goal.side {
    any move in game.legal_moves() { is_forced(goal, goal.at_next_turn(game, move), turns - 1) }
  } else {
    every move in game.legal_moves() { is_forced(goal, goal.at_next_turn(game, move), turns - 1) }
  }
}

fn can_force(goal: Goal, game: Game, turns: Int) -> Bool {
  claim result == is_forced(goal, game, turns)

  if goal.verdict(game) is some(verdict) { return verdict == :solved }
  if turns <= 0 { return false }

  // The person needs just one move that works, and the page just one that spoils it.
  is_persons_turn = game.mover() == goal.side
  for move in likeliest_moves_first(game) {
    if can_force(goal, goal.at_next_turn(game, move), turns - 1) == is_persons_turn {
      return is_persons_turn
    }
  }

  not is_persons_turn
}

// A move that solves the puzzle against every defense, if there is one.
pub fn solving_move(goal: Goal, game: Game) -> Move? {
  spec left = goal.turns_left(game)
  claim if result is some(hint) {
    game.allows(hint) and is_forced(goal, goal.at_next_turn(game, hint), left - 1)
  }

  // It never gives up on a puzzle that can be done.
  claim every move in game.legal_moves() {
    if is_forced(goal, goal.at_next_turn(game, move), left - 1) { result is not none }
  }

  moves = likeliest_moves_first(game)
  for at, move in moves {
    invariant every tried in moves[..at] {
      not is_forced(goal, goal.at_next_turn(game, tried), left - 1)
    }

    if can_force(goal, goal.at_next_turn(game, move), goal.turns_left(game) - 1) { return move }
  }

  none
}

// The answer that holds out for the most turns. One that holds out for them all spoils the puzzle.
pub fn best_defense(goal: Goal, game: Game) -> Move? {
  claim if result is some(chosen) { game.allows(chosen) } else { game.mover() is none }

  // However long another answer would hold out, this one holds out at least as long.
  claim if result is some(chosen) {
    every limit in 0..goal.turns_left(game) {
      every other in game.legal_moves() {
        is_forced(goal, goal.at_next_turn(game, other), limit)
          or any longer in limit..goal.turns_left(game) {
            not is_forced(goal, goal.at_next_turn(game, chosen), longer)
          }
      }
    }
  }

  answers = likeliest_moves_first(game)
  for turns in reverse 0..goal.turns_left(game) {
    invariant every longer in turns + 1..goal.turns_left(game) {
      every tried in answers { is_forced(goal, goal.at_next_turn(game, tried), longer) }
    }

    for at, answer in answers {
      invariant every tried in answers[..at] {
        is_forced(goal, goal.at_next_turn(game, tried), turns)
      }

      if not can_force(goal, goal.at_next_turn(game, answer), turns) { return answer }
    }
  }

  answers.first()
}
