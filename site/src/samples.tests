// A meadow that's simple enough to work out by hand. Its fence is centered 100 to the right of the
// hub, and each gate is at the end of a lane that's level or upright.
import random { Rng }
import ./carousel { Hour, Stall }
import ./deal { MeadowNumber, deal }
import ./game { Game, Move }
import ./geometry { Point }
import ./herd { Grazing, Horse, Place, Places }
import ./meadow { Meadow }

pub const square_meadow = Meadow {
  center: Point { x: 100, y: 0 },
  rates: [3, -2, 1],
  gates: [
    Point { x: 484, y: -214 },   // The Sun gate is to the right of outer(0).
    Point { x: 214, y: 425 },    // The Heart gate is below outer(3).
    Point { x: -284, y: 214 },   // The Moon gate is to the left of outer(6).
    Point { x: -310, y: -160 },  // The Clover gate is to the left of middle(0).
    Point { x: -214, y: -308 },  // The Star gate is above outer(9), and middle(1) leads to it too.
  ],
}

pub fn inner(hour: Hour) -> Stall { Stall { ring: :inner, hour } }
pub fn middle(hour: Hour) -> Stall { Stall { ring: :middle, hour } }
pub fn outer(hour: Hour) -> Stall { Stall { ring: :outer, hour } }

pub fn grazing_at(x: Int, y: Int, seat: Stall = inner(0), rounds_left: Int = 3) -> Place {
  :grazing(Grazing { seat, spot: Point { x, y }, rounds_left })
}

// A game on that meadow. A horse that isn't listed rides the middle ring, from hour 4 for Pip to
// hour 11 for Velvet.
pub fn game_with(listed: [(Horse, Place)]) -> Game {
  var places: Places = [:home(:sun); 8]
  for at in 0..8 { places[at] = :riding(middle(at + 4)) }
  for (horse, place) in listed { places[Int(horse)] = place }
  Game.start(square_meadow, places) else panic("two horses share a place")
}

// Only the Sun gate is left, and whoever gets it wins.
pub fn last_gate(listed: [(Horse, Place)]) -> Game {
  home: List<(Horse, Place)> = [
    (:toffee, :home(:heart)),
    (:comet, :home(:moon)),
    (:major, :home(:clover)),
    (:velvet, :home(:star)),
  ]
  game_with(home + listed)
}

pub fn game_after(number: MeadowNumber, moves: [Move]) -> Game {
  var game = deal(number)
  for move in moves { game = game.at_next_turn(move) }
  game
}

pub fn random_move(game: Game, edit rng: Rng) -> Move {
  rng.choice(game.legal_moves()) else panic("the game is over")
}

// Both sides brake the inner ring in odd rounds, and the middle ring in even ones. On meadow 1,
// round 26 is the first to repeat a position, and it's a draw after round 49.
pub fn braking_for(rounds: Int) -> List<Move> {
  List.filled_by(2 * rounds, at => Move.brake(if at % 4 < 2 { :inner } else { :middle }))
}

// On meadow 1, the children win this by three gates to two.
pub const close_win: List<Move> = [
  :shift(:toffee, :outward), :shift(:velvet, :outward),
  :bolt(:toffee), :brake(:inner),
  :shift(:dot, :outward), :bolt(:duke),
  :brake(:inner), :brake(:inner),
  :bolt(:pip), :bolt(:velvet),
  :bolt(:dot),
]

// On meadow 1366 this reaches two gates each, and is drawn by going round its circle twice.
pub const standoff: List<Move> = standoff_opening + standoff_circle + standoff_circle

const standoff_opening: List<Move> = [
  :shift(:toffee, :outward), :shift(:major, :outward),
  :shift(:dot, :outward), :shift(:maple, :outward),
  :shift(:toffee, :outward), :bolt(:maple),
  :brake(:inner), :brake(:outer),
  :brake(:middle), :shift(:duke, :inward),
  :bolt(:dot), :shift(:velvet, :outward),
  :bolt(:toffee), :shift(:duke, :inward),
  :bolt(:comet), :shift(:duke, :outward),
  :shift(:pip, :inward), :shift(:major, :inward),
  :shift(:pip, :inward), :shift(:velvet, :outward),
  :brake(:middle), :bolt(:velvet),
  :shift(:pip, :outward), :shift(:duke, :inward),
  :brake(:inner), :brake(:inner),
  :shift(:pip, :inward), :shift(:duke, :outward),
  :shift(:pip, :outward), :shift(:major, :outward),
]

const standoff_circle: List<Move> = [
  :brake(:middle), :shift(:duke, :inward),
  :brake(:inner), :brake(:inner),
  :bolt(:comet), :shift(:duke, :outward),
  :shift(:pip, :inward), :shift(:major, :inward),
  :shift(:pip, :outward), :shift(:major, :outward),
]
