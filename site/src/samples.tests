// A meadow that's simple enough to work out by hand. Its fence is centered 100 to the right of the
// hub, and each gate is at the end of a lane that's level or upright.
import ./carousel { Hour, Stall }
import ./game { Game }
import ./geometry { Point }
import ./herd { Horse, Place, Places }
import ./meadow { Meadow }

pub const square_meadow = Meadow {
  center: Point { x: 100, y: 0 },
  rates: [3, -2, 1],
  gates: [
    Point { x: 484, y: -214 },   // The Sun gate is to the right of outer(0).
    Point { x: 214, y: 425 },    // The Heart gate is below outer(3).
    Point { x: -284, y: 214 },   // The Moon gate is to the left of outer(6).
    Point { x: -310, y: -160 },  // The Clover gate is to the left of middle(0).
    Point { x: -214, y: -308 },  // The Star gate is above outer(9), and middle(1) leads to it too.
  ],
}

pub fn inner(hour: Hour) -> Stall { Stall { ring: :inner, hour } }
pub fn middle(hour: Hour) -> Stall { Stall { ring: :middle, hour } }
pub fn outer(hour: Hour) -> Stall { Stall { ring: :outer, hour } }

// A game on that meadow. A horse that isn't listed rides the middle ring, from hour 4 for Pip to
// hour 11 for Velvet.
pub fn game_with(listed: [(Horse, Place)]) -> Game {
  var places: Places = [:home(:sun); 8]
  for at in 0..8 { places[at] = :riding(middle(at + 4)) }
  for (horse, place) in listed { places[Int(horse)] = place }
  Game.start(square_meadow, places) else panic("two horses share a place")
}
