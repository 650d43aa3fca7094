// What's on the board, which is a game or a try at a puzzle, and each way that the two differ in
// play.
import ./attempt { Attempt }
import ./book { puzzle_at }
import ./game { Game, Move }
import ./goal { Goal, Verdict }
import ./herd { Side }
import ./planner { choose_move }
import ./record { Record }
import ./replay { Replay }
import ./solver { best_defense, solving_move }

// A puzzle's goal is kept beside the try, since it takes a replay to work out.
pub type Contest = game(Record) | puzzle(Attempt, Goal)

pub fn Contest.of_attempt(attempt: Attempt) -> Contest {
  :puzzle(attempt, puzzle_at(attempt.puzzle).goal())
}

pub fn Contest.moves(self) -> [Move] {
  match self {
    :game(record) => record.moves
    :puzzle(attempt, _) => attempt.moves
  }
}

pub fn Contest.with_moves(self, take moves: List<Move>) -> Contest {
  match self {
    :game(record) => :game(Record { ..record, moves })
    :puzzle(attempt, goal) => :puzzle(Attempt { ..attempt, moves }, goal)
  }
}

pub fn Contest.replay(self) -> Replay {
  match self {
    :game(record) => record.replay()
    :puzzle(attempt, _) => attempt.replay()
  }
}

pub fn Contest.taken_back(self) -> Contest? {
  match self {
    :game(record) => :game(try record.taken_back())
    :puzzle(attempt, goal) => :puzzle(try attempt.taken_back(), goal)
  }
}

// This is none for a game, since a hint changes nothing there.
pub fn Contest.marked_as_helped(self) -> Contest? {
  :puzzle(attempt, goal) = self else return none
  :puzzle(Attempt { ..attempt, had_help: true }, goal)
}

pub fn Contest.page_side(self) -> Side? {
  match self {
    :game(record) => record.setup.page_side
    :puzzle(_, goal) => goal.side.other()
  }
}

pub fn Contest.pages_move(self, game: Game) -> Move? {
  match self {
    :game(record) => choose_move(game, record.setup.skill)
    :puzzle(_, goal) => best_defense(goal, game)
  }
}

pub fn Contest.hint(self, game: Game) -> Move? {
  match self {
    :game(_) => choose_move(game, :cunning)
    :puzzle(_, goal) => solving_move(goal, game)
  }
}

pub fn Contest.verdict(self, game: Game) -> Verdict? {
  :puzzle(_, goal) = self else return none
  goal.verdict(game)
}

pub fn Contest.earns_fanfare(self, game: Game) -> Bool {
  match self {
    :game(_) => game.winner() is not none
    :puzzle(_, goal) => goal.verdict(game) == :solved
  }
}
