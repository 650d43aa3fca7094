import ./samples { middle }

test "a replay turns the rings, and stops at a move that isn't allowed" {
  moves: List<Move> = [:shift(:toffee, :outward), :brake(:inner), :brake(:inner), :bolt(:toffee)]
  replay = Record { moves }.replay()
  expect replay.reports == ["Toffee shifted outward.", "The parents braked the inner ring."]
  expect replay.game.stall(:toffee) == middle(11) and replay.game.mover() == :children
}
