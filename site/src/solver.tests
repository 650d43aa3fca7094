import random
import ./deal { deal }
import ./goal { Aim }
import ./planner { choose_move }
import ./samples { game_with, last_gate, middle, outer, random_move }

const spoiled = 99

// The turns that it takes to solve the puzzle when both sides do their best. This tries every line.
fn plain_length(goal: Goal, game: Game) -> Int {
  if goal.verdict(game) is some(verdict) {
    return if verdict == :solved { 0 } else { spoiled }
  }

  lengths = game.legal_moves().map(move => length_after(goal, game, move))
  (if game.mover() == goal.side { lengths.min() } else { lengths.max() }) else panic("no move")
}

fn length_after(goal: Goal, game: Game, move: Move) -> Int {
  min(1 + plain_length(goal, goal.at_next_turn(game, move)), spoiled)
}

test "the hint and the defense agree with trying every line, all through a game" {
  set_time_limit(120s)
  (number, aim) = (each(1..=3), each(Aim.all))
  var rng = random.new(number), start = deal(number).without_draws()
  while start.round < 12 and choose_move(start, :sleepy) is some(next) {
    goal = Goal(aim, 2, start)
    var game = start
    while goal.verdict(game) is none {
      length = plain_length(goal, game)
      if game.mover() != goal.side {
        expect length_after(goal, game, best_defense(goal, game) else never) == length
      } else if solving_move(goal, game) is some(move) {
        expect length_after(goal, game, move) < spoiled
      } else {
        expect length == spoiled
      }

      game = goal.at_next_turn(game, random_move(game, edit rng))
    }

    start = start.at_next_turn(next)
  }
}

test "a defense that can't spoil the puzzle still puts off the end" {
  start = game_with([(:dot, :riding(outer(11)))])
  goal = Goal(:get_home, 3, start)
  game = goal.at_next_turn(start, :brake(:middle))
  expect can_force(goal, game, 4) and best_defense(goal, game) == :brake(:outer)
}

test "the page goes through a gate at once if that spoils the puzzle" {
  start = last_gate([(:duke, :riding(outer(0))), (:maple, :riding(middle(11)))])
  goal = Goal(each(Aim.all), 3, start)
  expect best_defense(goal, goal.at_next_turn(start, :brake(:outer))) == :bolt(:duke)
}
