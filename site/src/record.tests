import ./replay { Report }
import ./samples { braking_for, middle }

test "a replay turns the rings, and stops at a move that isn't allowed" {
  moves: List<Move> = [:shift(:toffee, :outward), :brake(:inner), :brake(:inner), :bolt(:toffee)]
  replay = Record { moves }.replay()
  expect replay.moves == moves[..2]
  expect replay.reports == [
    Report { side: :children, text: "Toffee shifted outward." },
    Report { side: :parents, text: "The parents braked the inner ring." },
  ]
  expect replay.game.stall(:toffee) == middle(11) and replay.game.mover() == :children
}

fn moves_after_undo(count: Int, page_side: Side?) -> Int? {
  record = Record { setup: Setup { page_side }, moves: List.filled(count, Move.brake(:inner)) }
  record.taken_back()?.moves.size
}

test "Undo takes back a person's move, and the page's answer if it has made one" {
  expect moves_after_undo(4, :parents) == 2 and moves_after_undo(3, :parents) == 2
  expect moves_after_undo(3, :children) == 1 and moves_after_undo(1, :children) is none
  expect moves_after_undo(4, none) == 3 and moves_after_undo(0, none) is none
}

test "a replay stops at a draw, though the record goes on" {
  replay = Record { moves: braking_for(60) }.replay()
  expect replay.game.is_drawn() and replay.reports.size == 98
}

test "a replay begins from the head start, which isn't a move" {
  setup = Setup { page_side: none, head_start: :children }
  start = Record { setup }.replay()
  expect start.reports == [] and start.game.stall(:toffee) == middle(2)
  expect Record { setup }.taken_back() is none
  expect Record { setup, moves: braking_for(1) }.replay().game.stall(:toffee) == middle(11)
}

// Dot and Maple step out and back in turn, which brings round 1's position back every 12 rounds.
test "the head start's position is the first that counts toward a draw" {
  setup = Setup { head_start: each(Side.all) }
  out_and_back: List<Move> = [
    :shift(:dot, :outward), :shift(:maple, :outward),
    :shift(:dot, :inward), :shift(:maple, :inward),
  ]
  game = Record { setup, moves: List.filled_by(60, at => out_and_back[at % 4]) }.replay().game
  expect game.is_drawn() and game.rounds_played() == 24
  expect game.position() == setup.start().position()
}
