// Finds the rivals that are about to have a run at a gate.
import ./game { Game }
import ./herd { Horse, Side }
import ./meadow { Gate }
import ./timetable { next_alignment, ride_ahead }

// How a rival comes to be on an open gate's mark, with the most urgent way first.
pub type Approach = on_mark | riding_on | due_back

pub data Threat { rival: Horse, gate: Gate, approach: Approach }

// Of two rivals with the same approach, this gives the lower number.
pub fn most_urgent_threat(game: Game, side: Side) -> Threat? {
  for approach in Approach.all {
    for rival in side.other().horses() {
      gate = threatened_gate(game, rival, approach) else continue
      return Threat { rival, gate, approach }
    }
  }

  none
}

fn threatened_gate(game: Game, rival: Horse, approach: Approach) -> Gate? {
  match approach {
    :on_mark => {
      alignment = try next_alignment(game, rival)
      if alignment.rounds == 0 and game.can_score(rival) { alignment.gate } else { none }
    }
    :riding_on => game.open_gate_from(try ride_ahead(game, rival).get(1))
    :due_back => {
      if game.place(rival) is not :grazing(_) { return none }
      :riding(seat) = game.places_next_round()[Int(rival)] else return none
      game.open_gate_from(seat)
    }
  }
}
