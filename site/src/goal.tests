import ./samples { braking_for, game_after, game_with, last_gate, outer }

// The moves left and the verdict after each move.
fn course(aim: Aim, count: MoveCount, start: Game, moves: [Move]) -> List<(Int, Verdict?)> {
  goal = Goal(aim, count, start)
  var game = start, steps = List<(Int, Verdict?)>()
  expect goal.moves_left(game) == count and goal.verdict(game) is none
  for move in moves {
    game = goal.at_next_turn(game, move)
    steps.push((goal.moves_left(game), goal.verdict(game)))
  }

  steps
}

test "getting home or winning fails with the last move, for either side" {
  first = each(0, 1)
  (start, moves) = (game_after(1, braking_for(3)[..first]), braking_for(3)[first..first + 3])
  expect course(each(Aim.get_home, Aim.win), 2, start, moves)
    == [(1, none), (1, none), (0, :failed)]
}

test "keeping a side out is solved only once the last move has been answered" {
  first = each(0, 1)
  (start, moves) = (game_after(1, braking_for(3)[..first]), braking_for(3)[first..first + 4])
  expect course(:keep_out, 2, start, moves) == [(1, none), (1, none), (0, none), (0, :solved)]
}

test "a gate counts by whose it is and by the aim, and those from before the start don't" {
  start = game_with([
    (:pip, :riding(outer(0))),
    (:dot, :home(:moon)),
    (:duke, :riding(outer(3))),
    (:maple, :home(:star)),
  ])
  expect course(:get_home, 2, start, [:bolt(:pip)]) == [(1, :solved)]
  expect course(:get_home, 2, start, [:brake(:inner), :bolt(:duke)]) == [(1, none), (1, none)]
  expect course(:keep_out, 2, start, [:bolt(:pip), :bolt(:duke)]) == [(1, none), (1, :failed)]
  expect course(:keep_out, 1, start, [:bolt(:pip), :bolt(:duke)]) == [(0, none), (0, :failed)]
  expect course(:win, 2, start, [:bolt(:pip), :bolt(:duke)]) == [(1, none), (1, none)]
}

test "a win by either side ends any puzzle" {
  start = last_gate([(:pip, :riding(outer(0)))])
  aim = each(Aim.all)
  expect course(aim, 3, start, [:bolt(:pip)]) == [(2, :solved)]
  losing = last_gate([(:duke, :riding(outer(0)))])
  expect course(aim, 3, losing, [:brake(:inner), :bolt(:duke)]) == [(2, none), (2, :failed)]
}

test "the rings turn after the parents' move, unless it brings the result" {
  start = game_after(1, [:brake(:inner)])
  expect Goal(:get_home, 2, start).at_next_turn(start, :brake(:inner)).round == 2
  expect Goal(:get_home, 1, start).at_next_turn(start, :brake(:inner)).places == start.places
}
