import ./samples {
  braking_for, game_after, game_with, grazing_at, inner, middle, outer, square_meadow, standoff,
}

test "a game can't start with two horses in a stall" {
  expect Game.start(square_meadow, [:riding(inner(0)); 8]) is none
}

test "a shift takes a horse to the next ring, and passes the turn" {
  var game = game_with([])
  expect game.play(:shift(:pip, :outward))
  expect game.stall(:pip) == outer(4) and game.mover() == :parents
  expect game.play(:shift(:duke, :inward))
  expect game.stall(:duke) == inner(8) and game.turn == :rings
}

test "a horse can't shift into a stall that's taken, or move out of turn" {
  var game = game_with([(:duke, :riding(outer(4)))])
  expect not game.play(:shift(:pip, :outward))
  expect not game.play(:shift(:maple, :outward))
  expect not game.play(:bolt(:duke))
}

test "a horse that goes through a gate scores, and shuts it to the next" {
  var game = game_with([(:pip, :riding(outer(0)))])
  expect game.play(:bolt(:pip))
  expect game.place(:pip) == :home(:sun) and not game.is_open(:sun)
  expect (game.score(:children), game.score(:parents)) == (1, 0)

  late = game_with([(:pip, :riding(outer(0))), (:duke, :home(:sun))])
  expect late.preview(:pip)?.ending == :at_taken_gate(:sun)
}

test "a horse that falls short grazes, and is in the way" {
  var game = game_with([(:pip, :riding(inner(11))), (:duke, :riding(outer(0)))])
  expect game.preview(:duke)?.ending == :through(:sun)
  expect game.play(:bolt(:pip))
  expect game.place(:pip) == grazing_at(189, -231, seat: inner(11))

  // Duke would have to land on the carousel, so he can't bolt at all.
  expect not game.play(:bolt(:duke))
}

test "a horse pulls up short of one that's farther out" {
  var game = game_with([(:pip, :riding(outer(0))), (:duke, grazing_at(320, -214))])
  expect game.play(:bolt(:pip))
  expect game.place(:pip) == grazing_at(240, -214, seat: outer(0))
}

test "the third horse through wins, and nobody moves after that" {
  var game = game_with([(:pip, :riding(outer(0))), (:dot, :home(:moon)), (:comet, :home(:star))])
  expect game.winner() is none
  expect game.play(:bolt(:pip))
  expect game.winner() == :children
  expect not game.play(:brake(:inner))
}

fn play_round(edit game: Game, first: Move, second: Move) {
  expect game.play(first) and game.play(second)
  game.turn_rings()
}

test "each ring advances at its own rate, unless it's braked" {
  var game = game_with([(:dot, :riding(inner(10)))])
  play_round(edit game, :shift(:pip, :outward), :shift(:duke, :outward))
  expect (game.stall(:dot), game.stall(:toffee), game.stall(:pip))
    == (inner(1), middle(4), outer(5))

  play_round(edit game, :brake(:inner), :brake(:outer))
  expect (game.stall(:dot), game.stall(:toffee), game.stall(:pip))
    == (inner(1), middle(2), outer(5))
  expect game.round == 3 and game.mover() == :children
}

test "a brake cools for just one round" {
  var game = game_with([])
  play_round(edit game, :brake(:inner), :brake(:inner))
  expect not game.allows(:brake(:inner))
  play_round(edit game, :brake(:outer), :brake(:middle))
  expect game.legal_moves().filter(move => move is :brake(_)) == [:brake(:inner)]
}

test "a grazing horse is back after three rounds, wherever its stall has got to" {
  var game = game_with([(:pip, :riding(inner(3)))])
  play_round(edit game, :bolt(:pip), :brake(:outer))
  play_round(edit game, :brake(:middle), :brake(:middle))
  expect game.place(:pip) is :grazing(_)
  play_round(edit game, :brake(:outer), :brake(:outer))
  expect game.stall(:pip) == inner(0)
}

test "a grazing horse waits while its stall is taken" {
  var game = game_with([(:pip, :riding(inner(3))), (:duke, :riding(middle(3)))])
  play_round(edit game, :bolt(:pip), :shift(:duke, :inward))
  play_round(edit game, :brake(:middle), :brake(:middle))
  play_round(edit game, :brake(:outer), :brake(:outer))
  expect game.stall(:duke) == inner(0) and game.place(:pip) is :grazing(_)
  play_round(edit game, :brake(:middle), :shift(:duke, :outward))
  expect game.stall(:pip) == inner(3)
}

test "of two horses that are due back at one stall, only one gets it" {
  due = grazing_at(106, 280, rounds_left: 1)
  var game = game_with([(:pip, due), (:duke, due)])
  play_round(edit game, :brake(:outer), :brake(:outer))
  expect game.stall(:pip) == inner(3) and game.place(:duke) is :grazing(_)
}

test "the parents win in the same way, and then the rings don't turn" {
  var game = game_with([(:duke, :riding(outer(0))), (:maple, :home(:moon)), (:major, :home(:star))])
  expect game.play(:brake(:inner))
  won = game.at_next_turn(:bolt(:duke))
  expect won.winner() == :parents and won.legal_moves() == []
  expect won.round == 1 and won.stall(:pip) == middle(4)
}

test "a position repeats only if each horse has its own place, and the same brakes are cooling" {
  var game = game_after(1, [])
  for move in braking_for(49) {
    expect game.times_seen == if game.round < 26 { 1 } else { 2 }
    game = game.at_next_turn(move)
  }

  expect game.is_drawn() and game.winner() is none
  expect game.legal_moves() == [] and not game.are_rings_due()
}

test "a standoff at two gates each is drawn, though a horse bolts in each circle" {
  var game = game_after(1366, [])
  for move in standoff {
    expect game.times_seen == if game.round < 21 { 1 } else { 2 }
    game = game.at_next_turn(move)
  }

  expect game.is_drawn() and (game.score(:children), game.score(:parents)) == (2, 2)
}

test "the position of round 1 counts" {
  // Pip and Duke step out and in by turns, which brings every horse back after 24 rounds.
  others = Horse.all.map(horse => (horse, Place.riding(outer(Int(horse)))))
  var game = game_with(others + [(:pip, :riding(inner(0))), (:duke, :riding(inner(6)))])
  for round in 1..=48 {
    expect game.times_seen == if round < 25 { 1 } else { 2 }
    way = if round % 2 == 1 { Way.outward } else { Way.inward }
    play_round(edit game, :shift(:pip, way), :shift(:duke, way))
  }

  expect game.is_drawn()
}

test "a game without draws goes on past a third time, and tells of no second" {
  var game = game_after(1, braking_for(25)).without_draws()
  for move in braking_for(60)[50..] {
    expect game.times_seen == 1 and not game.is_over()
    game = game.at_next_turn(move)
  }

  expect game.moves_made() == 120
}
