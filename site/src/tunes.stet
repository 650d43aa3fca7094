// The little tunes that go with the game.
import ./game { Game, Move }

// A pitch is counted in semitones from middle C, and a beat in seconds.
pub data Tune { pitches: List<Int>, beat: F64 }

pub const fanfare = Tune { pitches: [7, 12, 16, 19, 19, 16, 19, 24], beat: 0.15 }

// The organ plays two bars of this each time that the rings turn, so it goes on through the game.
const waltz = [
  [0, 7, 16, -5, 7, 16],
  [0, 16, 19, 21, 19, 16],
  [2, 11, 17, -5, 11, 17],
  [2, 17, 21, 23, 21, 17],
  [0, 16, 19, 4, 19, 24],
  [5, 17, 21, 2, 14, 17],
  [7, 16, 19, -5, 14, 11],
  [0, 7, 16, 12, 7, 12],
]

pub fn waltz_of(round: Int) -> Tune {
  Tune { pitches: waltz[(round - 1) % waltz.size][..], beat: 0.19 }
}

pub fn tune_of(game: Game, move: Move) -> Tune {
  match move {
    :shift(_, :inward) => Tune { pitches: [12, 7], beat: 0.1 }
    :shift(_, :outward) => Tune { pitches: [7, 12], beat: 0.1 }
    :brake(_) => Tune { pitches: [-3, -4, -5], beat: 0.08 }
    :bolt(horse) if game.can_score(horse) => Tune {
      pitches: [0, 4, 7, 4, 7, 12, 7, 12, 16, 24],
      beat: 0.12,
    }
    :bolt(_) => Tune { pitches: [0, 4, 7, 0, 4, 7, 5, 4, 2], beat: 0.13 }
  }
}
