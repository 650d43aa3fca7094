// What a puzzle asks for, and when that has been done or can no longer be.
import ./game { Game, Move }
import ./herd { Side }

pub type Aim = get_home | keep_out | win
pub type MoveCount = Int where 1 <= it <= 3
pub type Verdict = solved | failed

// `move_limit` counts only the moves of `side`. The last three fields are as they stood at the
// start.
pub data Goal {
  aim: Aim,
  move_limit: MoveCount,
  side: Side,
  moves_made: Int,
  own_score: Int,
  rival_score: Int,
}

// The goal is for whoever has to move at the start.
pub fn Goal.new(aim: Aim, move_limit: MoveCount, start: Game) -> Goal {
  side = start.mover() else panic("a puzzle has to start at someone's turn")
  Goal {
    aim,
    move_limit,
    side,
    moves_made: start.moves_made(),
    own_score: start.score(side),
    rival_score: start.score(side.other()),
  }
}

fn Goal.turns_taken(self, game: Game) -> Int { game.moves_made() - @moves_made }

pub fn Goal.moves_left(self, game: Game) -> Int { @move_limit - @turns_taken(game).ceil_div(2) }

// This counts the page's turns too. It answers the last move only if it has to be kept out.
pub fn Goal.turns_left(self, game: Game) -> Int {
  answers = if @aim == :keep_out { @move_limit } else { @move_limit - 1 }
  @move_limit + answers - @turns_taken(game)
}

// Returns none while the puzzle goes on.
pub fn Goal.verdict(self, game: Game) -> Verdict? {
  spec taken = game.moves_made() - @moves_made
  spec has_scored = game.score(@side) > @own_score
  spec rival_has_scored = game.score(@side.other()) > @rival_score
  spec has_won = game.winner() == @side
  spec has_lost = game.winner() == @side.other()

  claim (result == :solved) == match @aim {
    :get_home => has_scored or has_won
    :keep_out => not rival_has_scored and not has_lost and (has_won or taken >= 2 * @move_limit)
    :win => has_won
  }

  claim (result == :failed) == match @aim {
    :keep_out => rival_has_scored or has_lost
    else => result != :solved and (has_lost or taken >= 2 * @move_limit - 1)
  }

  if @aim == :get_home and game.score(@side) > @own_score { return :solved }
  if @aim == :keep_out and game.score(@side.other()) > @rival_score { return :failed }
  if game.winner() is some(winner) {
    return if winner == @side { :solved } else { :failed }
  }

  if @turns_left(game) > 0 { return none }
  if @aim == :keep_out { :solved } else { :failed }
}

// These two are as in a game, except that the rings don't turn after the result.
pub fn Goal.at_next_turn(self, game: Game, move: Move) -> Game {
  claim if result.moves_made() returns now and game.moves_made() returns before {
    now == before + 1
  }

  // Until there's a result, it's the other side's turn, so a puzzle can't be drawn or get stuck.
  claim result.has_draws == game.has_draws
  claim if @verdict(result) is none and not game.has_draws {
    game.mover() is some(side) and result.mover() == side.other()
  }

  @after_rings(game.after_move(move))
}

pub fn Goal.after_rings(self, take game: Game) -> Game {
  if @verdict(game) is none { game.after_rings() } else { game }
}
