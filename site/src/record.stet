// A game is recorded as its setup and its moves, and everything else is worked out from those.
import json { Json }
import ./deal { MeadowNumber, deal }
import ./game { Game, Move }
import ./head_start { with_head_start }
import ./herd { Horse, Side }
import ./history { Position }
import ./planner { Skill }
import ./replay {
  Replay, Seating, before_persons_latest, position_after, rounds_begun_with, side_of_move,
}

// `page_side` is none when two people play, and `head_start` is none when nobody has one.
pub data Setup {
  meadow: MeadowNumber = 1,
  page_side: Side? = :parents,
  skill: Skill = :sleepy,
  head_start: Side? = none,
}

pub Setup is Json

// The game before its first move.
pub fn Setup.start(self) -> Game {
  spec usual = deal(@meadow)
  claim result == if @head_start is some(side) { with_head_start(usual, side) } else { usual }

  // Whoever has the head start, it's the same meadow, and the children begin with every horse
  // riding.
  claim result.meadow == usual.meadow and result.is_at_first_turn()
  claim every place in result.places { place is :riding(_) }

  // Nobody is moved but that side's horses, and none of them is set back.
  claim every horse: Horse {
    result.place(horse) == usual.place(horse)
      or (@head_start == horse.side
        and usual.stall(horse) is some(was)
        and result.stall(horse) is some(now)
        and now.ring.strides > was.ring.strides)
  }

  dealt = deal(@meadow)
  if @head_start is some(side) { with_head_start(dealt, side) } else { dealt }
}

fn Setup.seating(self) -> Seating {
  side = @page_side else return :two_people
  if side == :children { :page_first } else { :person_first }
}

pub data Record { setup: Setup = Setup {}, moves: List<Move> = [] }
pub Record is Json

// Stops at the first move that isn't allowed.
pub fn Record.replay(self) -> Replay {
  spec played = result.moves.size
  claim played <= @moves.size and result.moves == @moves[..played]
  claim position_after(@setup.start(), none, @moves[..played]) == result.game
  claim if played < @moves.size { not result.game.allows(@moves[played]) }

  // Whether it's drawn depends on these moves alone, so one that was undone doesn't count.
  claim result.game.is_drawn() == any position: Position {
    rounds_begun_with(position, @setup.start(), @moves[..played]) >= 3
  }

  // Undo tells whose a move was by its place in the record.
  claim result.game.is_over() or result.game.mover() == side_of_move(played)

  Replay(@setup.start(), none, @moves)
}

// The record as it was just before a person's latest move, or none if they haven't made one.
pub fn Record.taken_back(self) -> Record? {
  claim if result is some(earlier) {
    kept = earlier.moves.size
    kept < @moves.size
      and earlier.setup == @setup
      and earlier.moves == @moves[..kept]
      and side_of_move(kept) != @setup.page_side
  }

  // It never takes back two of a person's moves, or refuses to take back one.
  spec first_answer = if result is some(earlier) { earlier.moves.size + 1 } else { 0 }
  claim every later in first_answer..@moves.size { side_of_move(later) == @setup.page_side }

  Record { setup: @setup, moves: try before_persons_latest(@moves, @setup.seating()) }
}
