// A game is recorded as its setup and its moves, and everything else is worked out from those.
import json { Json }
import ./deal { MeadowNumber, deal }
import ./game { Game, Move }
import ./head_start { with_head_start }
import ./herd { Horse, Side }
import ./history { Position }
import ./planner { Skill }
import ./words

// `page_side` is none when two people play, and `head_start` is none when nobody has one.
pub data Setup {
  meadow: MeadowNumber = 1,
  page_side: Side? = :parents,
  skill: Skill = :sleepy,
  head_start: Side? = none,
}

pub Setup is Json

// The game before its first move.
pub fn Setup.start(self) -> Game {
  spec usual = deal(@meadow)
  claim result == if @head_start is some(side) { with_head_start(usual, side) } else { usual }

  // Whoever has the head start, it's the same meadow, and the children begin with every horse
  // riding.
  claim result.meadow == usual.meadow and result.is_at_first_turn()
  claim every place in result.places { place is :riding(_) }

  // Nobody is moved but that side's horses, and none of them is set back.
  claim every horse: Horse {
    result.place(horse) == usual.place(horse)
      or (@head_start == horse.side
        and usual.stall(horse) is some(was)
        and result.stall(horse) is some(now)
        and now.ring.strides > was.ring.strides)
  }

  dealt = deal(@meadow)
  if @head_start is some(side) { with_head_start(dealt, side) } else { dealt }
}

pub data Record { setup: Setup = Setup {}, moves: List<Move> = [] }
pub Record is Json

// There's a report for each move that was played.
pub data Replay { game: Game, reports: List<Text> }

pub fn side_of_move(index: Int) -> Side {
  if index % 2 == 0 { :children } else { :parents }
}

// The position that these moves lead to, or none if one of them isn't allowed.
spec fn position_after(start: Game, moves: [Move]) -> Game? {
  last = moves.last() else return start
  before = try position_after(start, moves[..moves.size - 1])
  if before.allows(last) { before.at_next_turn(last) } else { none }
}

// How many rounds began with this position, in a game with these moves.
spec fn rounds_begun_with(position: Position, start: Game, moves: [Move]) -> Int {
  is_one = position_after(start, moves) is some(game)
    and game.turn == :side(:children)
    and game.places == position.places
    and game.brakes == position.brakes
  if moves.is_empty() { return Int(is_one) }
  Int(is_one) + rounds_begun_with(position, start, moves[..moves.size - 1])
}

// Stops at the first move that isn't allowed.
pub fn Record.replay(self) -> Replay {
  spec played = result.reports.size
  claim played <= @moves.size and position_after(@setup.start(), @moves[..played]) == result.game
  claim if played < @moves.size { not result.game.allows(@moves[played]) }

  // Whether it's drawn depends on these moves alone, so one that was undone doesn't count.
  claim result.game.is_drawn() == any position: Position {
    rounds_begun_with(position, @setup.start(), @moves[..played]) >= 3
  }

  // Undo and the list of moves tell whose a move was by its place in the record.
  claim result.game.is_over() or result.game.mover() == side_of_move(played)

  var game = @setup.start(), reports = List<Text>()
  spec start = game
  for at, move in @moves {
    invariant reports.size == at and position_after(start, @moves[..at]) == game
    invariant every position: Position {
      game.history.times(position) == rounds_begun_with(position, start, @moves[..at])
    }

    if not game.allows(move) { break }
    reports.push(words.report(game, move))
    game = game.at_next_turn(move)
  }

  Replay { game, reports }
}

// The record as it was just before a person's latest move, or none if they haven't made one.
pub fn Record.taken_back(self) -> Record? {
  claim if result is some(earlier) {
    kept = earlier.moves.size
    kept < @moves.size
      and earlier.setup == @setup
      and earlier.moves == @moves[..kept]
      and side_of_move(kept) != @setup.page_side
  }

  // It never takes back two of a person's moves, or refuses to take back one.
  spec first_answer = if result is some(earlier) { earlier.moves.size + 1 } else { 0 }
  claim every later in first_answer..@moves.size { side_of_move(later) == @setup.page_side }

  for index in reverse 0..@moves.size {
    if side_of_move(index) != @setup.page_side {
      return Record { setup: @setup, moves: @moves[..index] }
    }
  }

  none
}
