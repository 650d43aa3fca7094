// The game that's being played, and all that can change it.
import ./deal { deal }
import ./game { Game, Move }
import ./herd { Horse, Side }
import ./words

pub var game = deal(1)
pub var chosen: Horse? = none
pub var reports: List<Text> = []

// The side that a person can move just now.
pub live playable_side = @game.mover()

// The side whose horses the controls show.
pub live seated_side = @game.mover() else Side.children

pub fn can_play(move: Move) -> Bool { @playable_side is not none and @game.allows(move) }

pub fn can_choose(horse: Horse) -> Bool {
  @playable_side == horse.side and @game.stall(horse) is not none
}

pub fn is_ready(horse: Horse) -> Bool { can_choose(horse) and @game.can_score(horse) }

pub fn let_go() { @chosen = none }

// Choosing a horse again lets it go.
pub fn choose(horse: Horse) {
  if not can_choose(horse) { return }
  @chosen = if @chosen == horse { none } else { horse }
}

pub fn play(move: Move) {
  if not can_play(move) { return }
  @chosen = none
  @reports.push(words.report(@game, move))
  _ = @game.play(move)
  if @game.are_rings_due() { @game.turn_rings() }
}
