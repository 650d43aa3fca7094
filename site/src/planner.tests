import ./deal { deal }
import ./herd { Place }
import ./samples { game_with, inner, middle, outer }

// Only the Sun gate is left, and whoever gets it wins.
fn last_gate(listed: [(Horse, Place)]) -> Game {
  home: List<(Horse, Place)> = [
    (:toffee, :home(:heart)),
    (:comet, :home(:moon)),
    (:major, :home(:clover)),
    (:velvet, :home(:star)),
  ]
  game_with(home + listed)
}

test "it takes a win" {
  game = last_gate([(:dot, :riding(outer(0)))])
  expect choose_move(game, each(Skill.all)) == :bolt(:dot)
}

test "it shifts to a ring that will carry the horse to a mark" {
  game = last_gate([(:dot, :riding(middle(11)))])
  expect choose_move(game, each(Skill.all)) == :shift(:dot, :outward)
}

test "it brakes the ring that would carry the other side to a win" {
  var game = last_gate([(:dot, :riding(middle(11)))])
  expect game.play(:shift(:dot, :outward))
  expect choose_move(game, each(Skill.lively, Skill.cunning)) == :brake(:outer)
}

test "it blocks the lane when a brake would be too late" {
  game = last_gate([(:duke, :riding(outer(0))), (:dot, :riding(inner(11)))])
  expect choose_move(game, each(Skill.all)) == :bolt(:dot)
}

// This is minimax with no pruning.
fn plain_value(search: Search, game: Game) -> Int {
  if game.winner() is not none or game.round > search.last_round {
    return search.value(game, -victory, victory)
  }

  values = game.legal_moves().map(move => plain_value(search, game.at_next_turn(move)))
  (if game.mover() == search.side { values.max() } else { values.min() }) else panic("no move")
}

test "pruning doesn't change what a game is worth" {
  game = deal(each(1..=6)).at_next_turn(:brake(:inner))
  search = Search { timetable: Timetable(game.meadow), side: :parents, last_round: 2 }
  expect search.value(game, -victory, victory) == plain_value(search, game)
}

fn winner_of(number: Int, lively_side: Side) -> Side? {
  var game = deal(number)
  while choose_move(game, if game.mover() == lively_side { :lively } else { :sleepy })
      is some(move) {
    expect game.round < 60
    game = game.at_next_turn(move)
  }

  game.winner()
}

test "looking farther ahead wins most games, from either side" {
  set_time_limit(120s)
  side = each(Side.all)
  expect List.filled_by(12, at => winner_of(at + 1, side)).count(winner => winner == side) >= 8
}

// README.md warns of this. If a new rule puts an end to it, change that too.
test "a game can go round in a circle" {
  set_time_limit(120s)
  var game = deal(1366), rounds = List<Game>()
  while game.round <= 26 {
    if game.mover() == :children { rounds.push(game) }
    game = game.at_next_turn(choose_move(game, :lively) else panic("somebody has won"))
  }

  for round in 16..=21 {
    (early, late) = (rounds[round - 1], rounds[round + 4])
    expect (early.places, early.brakes) == (late.places, late.brakes)
    expect (early.score(:children), early.score(:parents)) == (2, 2)
  }
}
