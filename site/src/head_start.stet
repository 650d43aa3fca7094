// A head start evens up a game, by starting one side's last two horses a ring further out.
import ./game { Game }
import ./herd { Side }

// The game begins afresh from the new places, so they're the first position that counts for a draw.
pub fn with_head_start(dealt: Game, side: Side) -> Game {
  claim identical(result.meadow, dealt.meadow) and result.is_at_first_turn()

  var places = copy dealt.places
  for horse in side.horses() {
    if dealt.stall(horse)?.ring != :inner { continue }

    // No stall holds two horses, so one that has another beside it stays where it is.
    places[Int(horse)] = :riding(dealt.shift_target(horse, :outward) else continue)
  }

  Game.start(dealt.meadow, places) else panic("two horses share a stall")
}
