// A game is recorded as its setup and its moves, and everything else is worked out from those.
import json { Json }
import ./deal { MeadowNumber, deal }
import ./game { Game, Move }
import ./herd { Side }
import ./planner { Skill }
import ./words

// `page_side` is none when two people play.
pub data Setup { meadow: MeadowNumber = 1, page_side: Side? = :parents, skill: Skill = :sleepy }
pub Setup is Json

pub data Record { setup: Setup = Setup {}, moves: List<Move> = [] }
pub Record is Json

// There's a report for each move that was played.
pub data Replay { game: Game, reports: List<Text> }

pub fn side_of_move(index: Int) -> Side {
  if index % 2 == 0 { :children } else { :parents }
}

// Stops at the first move that isn't allowed.
pub fn Record.replay(self) -> Replay {
  var game = deal(@setup.meadow), reports = List<Text>()
  for move in @moves {
    if not game.allows(move) { break }
    reports.push(words.report(game, move))
    game = game.at_next_turn(move)
  }

  Replay { game, reports }
}

// The record as it was just before a person's latest move, or none if they haven't made one.
pub fn Record.taken_back(self) -> Record? {
  for index in reverse 0..@moves.size {
    if side_of_move(index) != @setup.page_side {
      return Record { setup: @setup, moves: @moves[..index] }
    }
  }

  none
}
