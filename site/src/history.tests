import random
import ./deal { deal }
import ./geometry { Point }
import ./herd { Grazing, Place }
import ./samples { game_with, inner }

fn position_with(pip: Place, dot: Place) -> Position {
  game_with([(:pip, pip), (:dot, dot)]).position()
}

test "positions differ by a gate, a spot, a seat, the rounds left, a name or a brake" {
  grazing = Grazing { seat: inner(0), spot: Point { x: 0, y: 300 }, rounds_left: 1 }
  first = position_with(:grazing(grazing), :home(:sun))
  other = each(
    position_with(:grazing(grazing), :home(:moon)),
    position_with(:grazing(Grazing { ..grazing, spot: Point { x: 300, y: 0 } }), :home(:sun)),
    position_with(:grazing(Grazing { ..grazing, seat: inner(1) }), :home(:sun)),
    position_with(:grazing(Grazing { ..grazing, rounds_left: 0 }), :home(:sun)),
    position_with(:home(:sun), :grazing(grazing)),
    Position { ..first, brakes: [:off, :cooling, :off] },
  )
  var history = History(first)
  expect history.times(other) == 0
  history.add(other)
  history.add(first)
  expect (history.times(first), history.times(other)) == (2, 1)
}

fn depth(tree: Tree) -> Int {
  :node(node) = tree else return 0
  1 + max(depth(node.lower), depth(node.higher))
}

test "a game of 2000 rounds has a shallow tree, so the planner stays quick" {
  meadow = each(1, 1366)
  var game = deal(meadow), rng = random.new(meadow)
  while game.round <= 2000 {
    moves = game.legal_moves().filter(move => move is not :bolt(_))
    game = game.at_next_turn(rng.choice(moves) else never)
  }

  expect depth(game.history.root) <= 40
}
