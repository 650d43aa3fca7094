// The eight horses, and where each of them is.
import ./carousel { Stall }
import ./geometry { Point }
import ./meadow { Gate }

pub table Side | title: Str {
  children     | "Children"
  parents      | "Parents"
}

pub fn Side.other(self) -> Side {
  claim result != self

  if self == :children { :parents } else { :children }
}

// `number` is painted on the horse's saddle.
pub table Horse | title: Str | side: Side | number: Int {
  pip           | "Pip"      | :children  | 1
  dot           | "Dot"      | :children  | 2
  toffee        | "Toffee"   | :children  | 3
  comet         | "Comet"    | :children  | 4
  duke          | "Duke"     | :parents   | 1
  maple         | "Maple"    | :parents   | 2
  major         | "Major"    | :parents   | 3
  velvet        | "Velvet"   | :parents   | 4
}

pub fn Side.horses(self) -> List<Horse> { Horse.all.filter(horse => horse.side == self) }

// `seat` is the stall that the horse left, which rides on without it until it trots back.
pub data Grazing { seat: Stall, spot: Point, rounds_left: Int }

pub type Place = riding(Stall) | grazing(Grazing) | home(Gate)

// A place for each horse, in the order of Horse.all.
pub type Places = [Place; 8]

// No stall holds two horses, and nor does any gate.
pub fn are_apart(places: Places) -> Bool {
  claim result == every a in 0..8 {
    every b in 0..a { places[a] is :grazing(_) or places[a] != places[b] }
  }

  for at, place in places {
    if place is not :grazing(_) and places[..at].has(place) { return false }
  }

  true
}
