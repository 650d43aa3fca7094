import ./samples { game_with, inner, middle, outer, square_meadow }

test "the timetable counts the rounds of the best way, shifts and all" {
  timetable = Timetable(square_meadow)
  expect timetable.rounds_from(outer(0))[Int(Gate.sun)] == 0
  expect timetable.rounds_from(outer(10))[Int(Gate.sun)] == 2
  expect timetable.rounds_from(middle(11))[Int(Gate.sun)] == 1
  expect timetable.rounds_from(inner(1))[Int(Gate.sun)] == 2

  // A horse that has just missed the mark ducks into the middle ring, which carries it back.
  expect timetable.rounds_from(outer(1))[Int(Gate.sun)] == 2
}

test "a horse's next alignment skips the gates that are taken" {
  expect next_alignment(game_with([(:pip, :riding(outer(1)))]), :pip)
    == Alignment { gate: :heart, rounds: 2 }
  taken = game_with([(:pip, :riding(outer(1))), (:duke, :home(:heart))])
  expect next_alignment(taken, :pip) == Alignment { gate: :moon, rounds: 5 }
  expect next_alignment(taken, :duke) is none
}

test "a ring that goes two stalls at a time never brings an odd hour to an even one" {
  expect next_alignment(game_with([]), :pip) == Alignment { gate: :clover, rounds: 2 }
  expect next_alignment(game_with([]), :dot) == Alignment { gate: :star, rounds: 2 }
  expect next_alignment(game_with([(:duke, :home(:star))]), :dot) is none
}

test "a brake puts an alignment off for a round" {
  var game = game_with([])
  expect game.play(:brake(:middle))
  expect next_alignment(game, :pip) == Alignment { gate: :clover, rounds: 3 }
}

test "a mark is no use to a side that has already moved this round" {
  var game = game_with([(:pip, :riding(outer(0))), (:duke, :riding(outer(6)))])
  expect next_alignment(game, :pip) == Alignment { gate: :sun, rounds: 0 }
  expect game.play(:brake(:inner))
  expect next_alignment(game, :pip) == Alignment { gate: :heart, rounds: 3 }
  expect next_alignment(game, :duke) == Alignment { gate: :moon, rounds: 0 }
}
