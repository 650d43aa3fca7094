import ./geometry { Point }
import ./samples { game_with, inner, middle, outer, square_meadow }

fn grazing_at(x: Int, y: Int, from: Stall = inner(0)) -> Place {
  :grazing(Grazing { from, spot: Point { x, y }, rounds_left: 3 })
}

test "a game can't start with two horses in a stall" {
  expect Game.start(square_meadow, [:riding(inner(0)); 8]) is none
}

test "a shift takes a horse to the next ring, and passes the turn" {
  var game = game_with([])
  expect game.play(:shift(:pip, :outward))
  expect game.stall(:pip) == outer(4) and game.mover() == :parents
  expect game.play(:shift(:duke, :inward))
  expect game.stall(:duke) == inner(8) and game.turn == :rings
}

test "a horse can't shift into a stall that's taken, or move out of turn" {
  var game = game_with([(:duke, :riding(outer(4)))])
  expect not game.play(:shift(:pip, :outward))
  expect not game.play(:shift(:maple, :outward))
  expect not game.play(:bolt(:duke))
}

test "a horse that goes through a gate scores, and shuts it to the next" {
  var game = game_with([(:pip, :riding(outer(0)))])
  expect game.play(:bolt(:pip))
  expect game.place(:pip) == :home(:sun) and not game.is_open(:sun)
  expect (game.score(:children), game.score(:parents)) == (1, 0)

  late = game_with([(:pip, :riding(outer(0))), (:duke, :home(:sun))])
  expect late.preview(:pip)?.ending == :at_taken_gate(:sun)
}

test "a horse that falls short grazes, and is in the way" {
  var game = game_with([(:pip, :riding(inner(11))), (:duke, :riding(outer(0)))])
  expect game.preview(:duke)?.ending == :through(:sun)
  expect game.play(:bolt(:pip))
  expect game.place(:pip) == grazing_at(189, -231, from: inner(11))

  // Duke would have to land on the carousel, so he can't bolt at all.
  expect not game.play(:bolt(:duke))
}

test "a horse pulls up short of one that's farther out" {
  var game = game_with([(:pip, :riding(outer(0))), (:duke, grazing_at(320, -214))])
  expect game.play(:bolt(:pip))
  expect game.place(:pip) == grazing_at(240, -214, from: outer(0))
}

test "the third horse through wins, and nobody moves after that" {
  var game = game_with([(:pip, :riding(outer(0))), (:dot, :home(:moon)), (:comet, :home(:star))])
  expect game.winner() is none
  expect game.play(:bolt(:pip))
  expect game.winner() == :children
  expect not game.play(:brake(:inner))
}
