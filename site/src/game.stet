// The rules of play. In each round the children move, the parents move, and then the rings turn.
import ./carousel { Ring, Stall, Way }
import ./gallop { Gallop, Obstacles, trace_gallop }
import ./herd { Grazing, Horse, Place, Places, Side, are_apart }
import ./meadow { Gate, Meadow, is_on_carousel }

pub const horses_to_win = 3
pub const grazing_rounds = 3

pub type Move = shift(Horse, Way) | brake(Ring) | bolt(Horse)
pub type Turn = side(Side) | rings

// A brake has to cool for a round after it's used, so that nobody can hold a ring for ever.
pub type Brake = off | held | cooling

pub type Game {
  pub readonly meadow: Meadow,
  pub readonly places: Places,
  pub readonly brakes: [Brake; 3] = [:off, :off, :off],
  pub readonly turn: Turn = :side(:children),
  pub readonly round: Int = 1,
}
  // No stall holds two horses, and nor does any gate.
  claim every a in 0..8 {
    every b in 0..a { @places[a] is :grazing(_) or @places[a] != @places[b] }
  }

pub fn Game.start(meadow: Meadow, places: Places) -> Game? {
  if not are_apart(places) { return none }
  Game { meadow, places }
}

pub fn Game.place(self, horse: Horse) -> Place { @places[Int(horse)] }
pub fn Game.brake(self, ring: Ring) -> Brake { @brakes[Int(ring)] }
pub fn Game.is_free(self, stall: Stall) -> Bool { not @places.has(:riding(stall)) }
pub fn Game.is_open(self, gate: Gate) -> Bool { not @places.has(:home(gate)) }

pub fn Game.stall(self, horse: Horse) -> Stall? {
  :riding(stall) = @place(horse) else return none
  stall
}

pub fn Game.score(self, side: Side) -> Int {
  Horse.all.count(horse => horse.side == side and @place(horse) is :home(_))
}

pub fn Game.winner(self) -> Side? { Side.all.first_where(side => @score(side) >= horses_to_win) }

// The side that has to move, or none if the rings are due to turn or the game is over.
pub fn Game.mover(self) -> Side? {
  :side(side) = @turn else return none
  if @winner() is none { side } else { none }
}

fn Game.obstacles(self) -> Obstacles {
  claim every place in @places {
    match place {
      :riding(_) => true
      :grazing(grazing) => result.grazers.has(grazing.spot)
      :home(gate) => result.taken_gates.has(gate)
    }
  }

  var obstacles = Obstacles {}
  for place in @places {
    match place {
      :riding(_) => continue
      :grazing(grazing) => obstacles.grazers.push(grazing.spot)
      :home(gate) => obstacles.taken_gates.push(gate)
    }
  }

  obstacles
}

// The gallop that a horse would make if it bolted now. There's none if it isn't riding, or if a
// grazing horse leaves it no room to land.
pub fn Game.preview(self, horse: Horse) -> Gallop? {
  claim if result is some(shown) { not is_on_carousel(shown.landing) }

  gallop = trace_gallop(@meadow, try @stall(horse), @obstacles())
  if is_on_carousel(gallop.landing) { none } else { gallop }
}

// The stall that a horse would shift to, if there is one and it's free.
pub fn Game.shift_target(self, horse: Horse, way: Way) -> Stall? {
  target = try (try @stall(horse)).beside(way)
  if @is_free(target) { target } else { none }
}

pub fn Game.allows(self, move: Move) -> Bool {
  side = @mover() else return false
  match move {
    :shift(horse, way) => horse.side == side and @shift_target(horse, way) is not none
    :brake(ring) => @brake(ring) != :cooling
    :bolt(horse) => horse.side == side and @preview(horse) is not none
  }
}

// Returns false, and changes nothing, if the move isn't allowed.
pub fn Game.play(edit self, move: Move) -> Bool {
  claim result == (old self).allows(move)
  claim if not result { identical(self, old self) }
  claim @meadow == old @meadow

  // A bolt ends exactly where its preview shows.
  claim if result and move is :bolt(horse) {
    (old self).preview(horse) is some(shown) and match @place(horse) {
      :home(gate) => shown.ending == :through(gate)
      :grazing(grazing) => grazing.spot == shown.landing and shown.ending is not :through(_)
      :riding(_) => false
    }
  }

  // A turn moves only the horse that it names, and never one of the other side's.
  claim every horse: Horse {
    @place(horse) == (old self).place(horse)
      or (old @turn == :side(horse.side) and move.horse() == horse)
  }

  if not @allows(move) { return false }
  match move {
    :shift(horse, way) => @places[Int(horse)] = :riding(@shift_target(horse, way) else never)
    :brake(ring) => @brakes[Int(ring)] = :held
    :bolt(horse) => @places[Int(horse)] = place_after(@preview(horse) else never)
  }

  @turn = if @turn == :side(:children) { :side(:parents) } else { :rings }
  true
}

pub fn Move.horse(self) -> Horse? {
  match self {
    :shift(horse, _) | :bolt(horse) => horse
    :brake(_) => none
  }
}

fn place_after(gallop: Gallop) -> Place {
  if gallop.ending is :through(gate) { return :home(gate) }
  :grazing(Grazing { from: gallop.from, spot: gallop.landing, rounds_left: grazing_rounds })
}
