// A game and a try at a puzzle are both kept as lists of moves. This plays such a list, and finds
// what Undo leaves of it.
import ./game { Game, Move }
import ./goal { Goal }
import ./herd { Side }
import ./history { Position }
import ./words

// What's said of a move, and whose it was.
pub data Report { side: Side, text: Text }

// The game is as it was before the move.
pub fn Report.new(game: Game, move: Move) -> Report {
  claim game.turn == :side(result.side)

  :side(side) = game.turn else panic("it's nobody's turn")
  Report { side, text: words.report(game, move) }
}

// The moves that could be played, with a report for each, and the game that they lead to.
pub data Replay { moves: List<Move>, reports: List<Report>, game: Game }

// Where these moves lead, or none if one of them isn't allowed or comes after a puzzle's result.
pub spec fn position_after(start: Game, goal: Goal?, moves: [Move]) -> Game? {
  last = moves.last() else return start
  before = try position_after(start, goal, moves[..moves.size - 1])
  if not before.allows(last) { return none }
  posed = goal else return before.at_next_turn(last)
  if posed.verdict(before) is none { posed.at_next_turn(before, last) } else { none }
}

// How many rounds began with this position, in a game with these moves.
pub spec fn rounds_begun_with(position: Position, start: Game, moves: [Move]) -> Int {
  is_one = position_after(start, none, moves) is some(game)
    and game.turn == :side(:children)
    and game.places == position.places
    and game.brakes == position.brakes
  if moves.is_empty() { return Int(is_one) }
  Int(is_one) + rounds_begun_with(position, start, moves[..moves.size - 1])
}

// Whose move has this place in a game's list.
pub spec fn side_of_move(index: Int) -> Side {
  if index % 2 == 0 { :children } else { :parents }
}

// Only a puzzle has a goal. This stops at its result, or at the first move that isn't allowed.
pub fn Replay.new(start: Game, goal: Goal?, moves: [Move]) -> Replay {
  spec played = result.moves.size
  claim played <= moves.size and result.moves == moves[..played] and result.reports.size == played
  claim position_after(start, goal, moves[..played]) == result.game
  claim if played < moves.size {
    goal?.verdict(result.game) is not none or not result.game.allows(moves[played])
  }

  // In a whole game, each round's position is counted once, and the sides take turns.
  spec is_whole_game = goal is none and start.is_at_first_turn()
  claim if is_whole_game {
    every position: Position {
      result.game.history.times(position) == rounds_begun_with(position, start, moves[..played])
    }
  }

  claim if is_whole_game {
    result.game.is_over() or result.game.mover() == side_of_move(played)
  }

  var game = start, reports = List<Report>()
  for at, move in moves {
    invariant reports.size == at and position_after(start, goal, moves[..at]) == game
    invariant if is_whole_game { game.has_draws }
    invariant if is_whole_game {
      every position: Position {
        game.history.times(position) == rounds_begun_with(position, start, moves[..at])
      }
    }

    if goal?.verdict(game) is not none or not game.allows(move) { break }
    reports.push(Report(game, move))
    spec before = game
    game = if goal is some(posed) {
      posed.at_next_turn(game, move)
    } else {
      game.at_next_turn(move)
    }

    proof if is_whole_game { a_turn_is_counted(before, move, game) }
  }

  Replay { moves: moves[..reports.size], reports, game }
}

proof fn a_turn_is_counted(before: Game, move: Move, after: Game) {
  require before.has_draws, before.at_next_turn(move) == after
  claim every position: Position {
    is_begun_with = after.turn == :side(:children) and after.position() == position
    after.history.times(position) == before.history.times(position) + Int(is_begun_with)
  }
}

// Who makes a list's first move. The two sides take turns from there.
pub type Seating = person_first | page_first | two_people

fn Seating.is_persons_move(self, index: Int) -> Bool {
  match self {
    :person_first => index % 2 == 0
    :page_first => index % 2 == 1
    :two_people => true
  }
}

// The moves that came before a person's latest, or none if they haven't made one.
pub fn before_persons_latest(moves: [Move], seating: Seating) -> List<Move>? {
  claim if result is some(kept) {
    kept.size < moves.size and kept == moves[..kept.size] and seating.is_persons_move(kept.size)
  }

  // All that came after it is the page's answer, if it has made one.
  spec first_answer = if result is some(kept) { kept.size + 1 } else { 0 }
  claim moves.size - first_answer <= 1
  claim every later in first_answer..moves.size { not seating.is_persons_move(later) }

  last = moves.size - 1
  latest = if seating.is_persons_move(last) { last } else { last - 1 }
  if latest < 0 { none } else { moves[..latest] }
}
