import ./carousel { Ring }
import ./deal { MeadowNumber, deal }
import ./samples { game_with, inner, middle, outer, square_meadow }

test "the timetable counts the rounds of the best way, shifts and all" {
  timetable = Timetable(square_meadow)
  expect timetable.rounds_from(outer(0))[Int(Gate.sun)] == 0
  expect timetable.rounds_from(outer(10))[Int(Gate.sun)] == 2
  expect timetable.rounds_from(middle(11))[Int(Gate.sun)] == 1
  expect timetable.rounds_from(inner(1))[Int(Gate.sun)] == 2

  // A horse that has just missed the mark ducks into the middle ring, which carries it back.
  expect timetable.rounds_from(outer(1))[Int(Gate.sun)] == 2
}

test "a horse's next alignment skips the gates that are taken" {
  expect next_alignment(game_with([(:pip, :riding(outer(1)))]), :pip)
    == Alignment { gate: :heart, rounds: 2 }
  taken = game_with([(:pip, :riding(outer(1))), (:duke, :home(:heart))])
  expect next_alignment(taken, :pip) == Alignment { gate: :moon, rounds: 5 }
  expect next_alignment(taken, :duke) is none
}

test "a ring that goes two stalls at a time never brings an odd hour to an even one" {
  expect next_alignment(game_with([]), :pip) == Alignment { gate: :clover, rounds: 2 }
  expect next_alignment(game_with([]), :dot) == Alignment { gate: :star, rounds: 2 }
  expect next_alignment(game_with([(:duke, :home(:star))]), :dot) is none
}

test "a brake puts an alignment off for a round" {
  var game = game_with([])
  expect game.play(:brake(:middle))
  expect next_alignment(game, :pip) == Alignment { gate: :clover, rounds: 3 }
}

test "a mark is no use to a side that has already moved this round" {
  var game = game_with([(:pip, :riding(outer(0))), (:duke, :riding(outer(6)))])
  expect next_alignment(game, :pip) == Alignment { gate: :sun, rounds: 0 }
  expect game.play(:brake(:inner))
  expect next_alignment(game, :pip) == Alignment { gate: :heart, rounds: 3 }
  expect next_alignment(game, :duke) == Alignment { gate: :moon, rounds: 0 }
}

// Plays on, without touching the horse or its ring, until it's on an open gate's mark at its turn.
fn alignment_by_playing(start: Game, horse: Horse) -> Alignment? {
  var game = start

  // By the time that this is drawn, the horse has been everywhere that it ever will.
  while game.round <= start.round + 14 and not game.is_drawn() {
    stall = try game.stall(horse)
    if game.mover() == horse.side
        and gate_from(game.meadow, stall) is some(gate)
        and game.is_open(gate) {
      return Alignment { gate, rounds: game.round - start.round }
    }

    // Braking a ring that's already held leaves the third one ready for the next round.
    others = Ring.all.filter(ring => ring != stall.ring and game.allows(:brake(ring)))
    idle = others.min_by(ring => game.brake(ring) != :held) else panic("no brake is ready")
    game = game.at_next_turn(:brake(idle))
  }

  none
}

test "a forecast comes true" (number: MeadowNumber, picks: List<u8>, braked: Ring?) {
  var game = deal(number)
  for pick in picks {
    moves = game.legal_moves().filter(move => move is not :brake(_))
    if moves.is_empty() { break }
    game = game.at_next_turn(moves[Int(pick) % moves.size])
  }

  if braked is some(ring) and not game.is_over() { game = game.at_next_turn(:brake(ring)) }
  if game.is_over() { return }
  for horse in Horse.all {
    expect next_alignment(game, horse) == alignment_by_playing(game, horse)
  }
}
