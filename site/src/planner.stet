// Chooses the page's moves. It tries every way that the next few rounds could go, and judges where
// they lead by the timetable, which sees the alignments that are farther off.
import ./game { Game, Move, horses_to_win }
import ./herd { Horse, Side }
import ./meadow { Gate }
import ./timetable { Timetable }

// `rounds` is how many turns of the rings it looks through.
pub table Skill | title: Str | rounds: Int {
  sleepy        | "Sleepy"   | 1
  lively        | "Lively"   | 2
  cunning       | "Cunning"  | 3
}

const victory = 100_000
const even_game = 0
const gate_value = 1000

// What it's worth to be this many rounds from a gate's mark.
const prospect_values = [700, 420, 260, 160, 100, 60, 35, 20, 10]

// Returns none if it's nobody's turn.
pub fn choose_move(game: Game, skill: Skill) -> Move? {
  claim if result is some(move) { game.allows(move) }
  claim (result is none) == (game.mover() is none)

  side = try game.mover()
  search = Search {
    timetable: Timetable(game.meadow),
    side,
    last_round: game.round + skill.rounds - 1,
  }

  var best: Move? = none, best_value = -victory
  for move in likeliest_moves_first(game) {
    value = search.value(game.at_next_turn(move), best_value, victory)
    if best is none or value > best_value { (best, best_value) = (move, value) }
  }

  best
}

// Among moves that are equally good, the page then makes the one that looks the most sensible. A
// search also prunes more if it meets the strong moves early.
pub fn likeliest_moves_first(game: Game) -> List<Move> {
  claim every move in result { game.allows(move) and game.legal_moves().has(move) }
  claim every move in game.legal_moves() { result.has(move) }

  ranked = game.legal_moves().map(move => (reluctance(game, move), move))
  ranked.sorted_by(((rank, _)) => rank).map(((_, move)) => move)
}

fn reluctance(game: Game, move: Move) -> Int {
  match move {
    :bolt(horse) if game.can_score(horse) => 0
    :shift(_, _) => 1
    :brake(_) => 2
    :bolt(_) => 3
  }
}

type Search { timetable: Timetable, side: Side, last_round: Int }

// This is minimax with alpha-beta pruning. A value outside the floor and the ceiling can't matter.
fn Search.value(self, game: Game, floor: Int, ceiling: Int) -> Int {
  if game.winner() is some(winner) {
    // It's better to win soon and by a lot, and to lose late and by a little.
    worth = victory - game.round * horses_to_win - game.score(winner.other())
    return if winner == @side { worth } else { -worth }
  }

  if game.is_drawn() { return even_game }
  if game.round > @last_round { return @estimate(game) }

  var low = floor, high = ceiling
  for move in likeliest_moves_first(game) {
    value = @value(game.at_next_turn(move), low, high)
    if game.turn == :side(@side) { low = max(low, value) } else { high = min(high, value) }
    if low >= high { break }
  }

  if game.turn == :side(@side) { low } else { high }
}

data Prospect { horse: Horse, gate: Gate, rounds: Int }

// Each open gate is credited to the horse that could be there first, and no horse gets two.
fn Search.estimate(self, game: Game) -> Int {
  var total = (game.score(@side) - game.score(@side.other())) * gate_value
  var gates = Gate.all.filter(gate => game.is_open(gate))
  var horses = Horse.all.filter(horse => game.place(horse) is not :home(_))

  // A side can bolt only one horse in a round.
  var next_free_round = [0, 0]
  while @soonest(game, horses, gates, next_free_round) is some(prospect) {
    worth = prospect_values.get(prospect.rounds) else 0
    total += if prospect.horse.side == @side { worth } else { -worth }
    next_free_round[Int(prospect.horse.side)] = prospect.rounds + 1
    gates.retain(gate => gate != prospect.gate)
    horses.retain(horse => horse != prospect.horse)
  }

  total
}

// The children move first, so a tie goes to them.
fn Search.soonest(
  self,
  game: Game,
  horses: [Horse],
  gates: [Gate],
  next_free_round: [Int; 2],
) -> Prospect? {
  var best: Prospect? = none
  for horse in horses {
    (stall, delay) = match game.place(horse) {
      :riding(ridden) => (ridden, 0)
      :grazing(grazing) => (grazing.seat, max(grazing.rounds_left, 1))
      :home(_) => continue
    }

    rounds_to_gates = @timetable.rounds_from(stall)
    for gate in gates {
      rounds = max(delay + rounds_to_gates[Int(gate)], next_free_round[Int(horse.side)])
      if rounds < (best?.rounds else Int.max_value()) { best = Prospect { horse, gate, rounds } }
    }
  }

  best
}
