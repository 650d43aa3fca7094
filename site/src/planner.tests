import ./deal { deal }
import ./samples { braking_for, game_after, game_with, inner, last_gate, middle, outer, standoff }

test "it takes a win" {
  game = last_gate([(:dot, :riding(outer(0)))])
  expect choose_move(game, each(Skill.all)) == :bolt(:dot)
}

test "it shifts to a ring that will carry the horse to a mark" {
  game = last_gate([(:dot, :riding(middle(11)))])
  expect choose_move(game, each(Skill.all)) == :shift(:dot, :outward)
}

test "it brakes the ring that would carry the other side to a win" {
  var game = last_gate([(:dot, :riding(middle(11)))])
  expect game.play(:shift(:dot, :outward))
  expect choose_move(game, each(Skill.lively, Skill.cunning)) == :brake(:outer)
}

test "it blocks the lane when a brake would be too late" {
  game = last_gate([(:duke, :riding(outer(0))), (:dot, :riding(inner(11)))])
  expect choose_move(game, each(Skill.all)) == :bolt(:dot)
}

// This is minimax with no pruning.
fn plain_value(search: Search, game: Game) -> Int {
  if game.is_drawn() { return 0 }
  if game.winner() is not none or game.round > search.last_round {
    return search.value(game, -victory, victory)
  }

  values = game.legal_moves().map(move => plain_value(search, game.at_next_turn(move)))
  (if game.mover() == search.side { values.max() } else { values.min() }) else panic("no move")
}

test "pruning doesn't change what a game is worth" {
  game = deal(each(1..=6)).at_next_turn(:brake(:inner))
  search = Search { timetable: Timetable(game.meadow), side: :parents, last_round: 2 }
  expect search.value(game, -victory, victory) == plain_value(search, game)
}

fn winner_of(number: Int, lively_side: Side) -> Side? {
  var game = deal(number)
  while choose_move(game, if game.mover() == lively_side { :lively } else { :sleepy })
      is some(move) {
    expect game.round < 60
    game = game.at_next_turn(move)
  }

  game.winner()
}

test "looking farther ahead wins most games, from either side" {
  set_time_limit(120s)
  side = each(Side.all)
  expect List.filled_by(12, at => winner_of(at + 1, side)).count(winner => winner == side) >= 8
}

test "a game that goes round in a circle ends in a draw" {
  set_time_limit(120s)
  var game = deal(1366), rounds: List<Game> = [deal(1366)]
  while game.round < 26 {
    game = game.at_next_turn(choose_move(game, :lively) else panic("the game is over"))
    if game.turn == :side(:children) { rounds.push(game) }
  }

  for round in 16..=21 {
    (early, late) = (rounds[round - 1], rounds[round + 4])
    expect (early.places, early.brakes) == (late.places, late.brakes)
    expect (early.score(:children), early.score(:parents)) == (2, 2)
  }

  expect game.is_drawn() and choose_move(game, :lively) is none
}

// Both sides brake until the parents can draw by doing so again. Returns that game and that move.
fn brink_of_a_draw(start: Game) -> (Game, Move) {
  var game = start
  for move in braking_for(49) {
    next = game.at_next_turn(move)
    if next.is_drawn() { return (game, move) }
    game = next
  }

  panic("there was no draw")
}

test "it takes a draw when it's behind, and plays on when it's ahead" {
  leader = each(Side.all)
  (game, drawing) = brink_of_a_draw(game_with([
    (leader.horses()[0], :home(:sun)),
    (leader.horses()[1], :home(:star)),
  ]))
  expect (choose_move(game, each(Skill.all)) == drawing) == (leader == :children)
}

test "it takes a draw rather than lose" {
  (game, drawing) =
    brink_of_a_draw(last_gate([(:pip, :riding(outer(11))), (:dot, :riding(outer(0)))]))
  search = Search { timetable: Timetable(game.meadow), side: :parents, last_round: game.round + 1 }
  expect game.legal_moves()
      .filter(move => plain_value(search, game.at_next_turn(move)) > -victory / 2)
    == [drawing]
  expect choose_move(game, each(Skill.all)) == drawing
}

test "it takes a win rather than a draw" {
  (game, _) = brink_of_a_draw(last_gate([(:duke, :riding(outer(0)))]))
  expect choose_move(game, each(Skill.all)) == :bolt(:duke)
}

test "a draw is an even game to either side, at the end of the search or before it" {
  drawn = game_after(1366, standoff)
  search = Search {
    timetable: Timetable(drawn.meadow),
    side: each(Side.all),
    last_round: each(25, 26),
  }

  expect search.estimate(drawn) != 0 and search.value(drawn, -victory, victory) == 0
}

test "the search sees a draw that the other side's answer would bring" {
  set_time_limit(120s)
  game = game_after(1366, standoff[..standoff.size - 2])
  search = Search { timetable: Timetable(game.meadow), side: :children, last_round: 26 }
  expect search.value(game, -victory, victory) == 0

  // Five rounds before, the same position led to no draw, and the children had the worse of it.
  earlier = game_after(1366, standoff[..standoff.size - 12])
  expect Search { ..search, last_round: 21 }.value(earlier, -victory, victory) < 0
}

test "pruning doesn't change what a game is worth when it may be drawn" {
  set_time_limit(120s)
  game = game_after(1366, standoff[..standoff.size - each(1..=4)])
  search = Search { timetable: Timetable(game.meadow), side: :parents, last_round: game.round + 1 }
  expect search.value(game, -victory, victory) == plain_value(search, game)
}
