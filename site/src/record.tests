import ./samples { braking_for, middle }

test "a replay turns the rings, and stops at a move that isn't allowed" {
  moves: List<Move> = [:shift(:toffee, :outward), :brake(:inner), :brake(:inner), :bolt(:toffee)]
  replay = Record { moves }.replay()
  expect replay.reports == ["Toffee shifted outward.", "The parents braked the inner ring."]
  expect replay.game.stall(:toffee) == middle(11) and replay.game.mover() == :children
}

fn moves_after_undo(count: Int, page_side: Side?) -> Int? {
  record = Record { setup: Setup { page_side }, moves: List.filled(count, Move.brake(:inner)) }
  record.taken_back()?.moves.size
}

test "Undo takes back a person's move, and the page's answer if it has made one" {
  expect moves_after_undo(4, :parents) == 2 and moves_after_undo(3, :parents) == 2
  expect moves_after_undo(3, :children) == 1 and moves_after_undo(1, :children) is none
  expect moves_after_undo(4, none) == 3 and moves_after_undo(0, none) is none
}

test "a replay stops at a draw, though the record goes on" {
  replay = Record { moves: braking_for(60) }.replay()
  expect replay.game.is_drawn() and replay.reports.size == 98
}
