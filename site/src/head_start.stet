// A head start evens up a game, by starting one side's last two horses a ring further out.
import ./carousel { Stall }
import ./game { Game }
import ./herd { Horse, Place, Side }

// Where a horse begins if its side has the head start.
spec fn place_ahead(dealt: Game, horse: Horse) -> Place {
  :riding(usual) = dealt.place(horse) else return dealt.place(horse)
  ahead = Place.riding(Stall { ring: :middle, hour: usual.hour })
  is_free = every other: Horse { dealt.place(other) != ahead }
  if usual.ring == :inner and is_free { ahead } else { dealt.place(horse) }
}

// The game begins afresh from the new places, so they're the first position that counts for a draw.
pub fn with_head_start(dealt: Game, side: Side) -> Game {
  claim identical(result.meadow, dealt.meadow) and result.is_at_first_turn()
  claim every horse: Horse {
    result.place(horse)
      == if horse.side == side { place_ahead(dealt, horse) } else { dealt.place(horse) }
  }

  var places = copy dealt.places
  for horse in side.horses() {
    if dealt.stall(horse)?.ring != :inner { continue }

    // No stall holds two horses, so one that has another beside it stays where it is.
    places[Int(horse)] = :riding(dealt.shift_target(horse, :outward) else continue)
  }

  Game.start(dealt.meadow, places) else panic("two horses share a stall")
}
