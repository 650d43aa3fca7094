// The rules of play. In each round the children move, the parents move, and then the rings turn.
import json { Json }
import ./carousel { Advance, Ring, Stall, Way }
import ./gallop {
  Gallop, Obstacles, gate_from, has_room_to_land, only_its_lane_matters, shying_distance,
  trace_gallop,
}
import ./geometry { are_within }
import ./herd { Grazing, Horse, Place, Places, Side, are_apart }
import ./history { History, Position }
import ./meadow { Gate, Meadow, is_on_carousel }

pub const horses_to_win = 3
pub const grazing_rounds = 3
const times_to_draw = 3

pub type Move = shift(Horse, Way) | brake(Ring) | bolt(Horse)
pub Move is Json

pub type Turn = side(Side) | rings

// A brake has to cool for a round after it's used, so that nobody can hold a ring for ever.
pub type Brake = off | held | cooling

pub type Game {
  pub readonly meadow: Meadow,
  pub readonly places: Places,
  pub readonly brakes: [Brake; 3],
  pub readonly turn: Turn = :side(:children),
  pub readonly round: Int = 1,

  // A puzzle has no draws, so it counts no positions.
  pub readonly has_draws: Bool = true,

  // The position that each round began with, up to this one.
  pub readonly history: History,

  // How many times the position that this round began with has come up.
  pub readonly times_seen: Int = 1,
}
  // No stall holds two horses, and nor does any gate.
  claim every a in 0..8 {
    every b in 0..a { @places[a] is :grazing(_) or @places[a] != @places[b] }
  }
  // A round has only two moves, so one of the three brakes is always ready.
  claim brakes_that_are(:held, @brakes) <= moves_before(@turn)
  claim brakes_that_are(:cooling, @brakes) <= 2
  claim if @has_draws and @turn == :side(:children) {
    @times_seen == @history.times(Position { places: @places, brakes: @brakes })
  }
  claim @has_draws or @times_seen == 1
  // Play never goes on past a third time, and nobody has won by then.
  claim every position: Position { @history.times(position) < 3 or @times_seen >= 3 }
  claim if @times_seen >= 3 {
    @turn == :side(:children) and @horses_home(:children) < 3 and @horses_home(:parents) < 3
  }

spec fn brakes_that_are(state: Brake, brakes: [Brake; 3]) -> Int {
  Int(brakes[0] == state) + Int(brakes[1] == state) + Int(brakes[2] == state)
}

fn moves_before(turn: Turn) -> Int {
  if turn is :side(side) { Int(side) } else { 2 }
}

pub spec fn Game.is_at_first_turn(self) -> Bool {
  @round == 1
    and @has_draws
    and @turn == :side(:children)
    and every brake in @brakes { brake == :off }
    and every position: Position { @history.times(position) == Int(position == @position()) }
}

pub fn Game.start(meadow: Meadow, places: Places) -> Game? {
  claim (result is none) == not are_apart(places)
  claim if result is some(game) { identical(game.meadow, meadow) and game.places == places }
  claim if result is some(game) { game.is_at_first_turn() }

  if not are_apart(places) { return none }
  brakes: [Brake; 3] = [:off, :off, :off]
  Game { meadow, places, brakes, history: History(Position { places, brakes }) }
}

pub fn Game.without_draws(self) -> Game {
  require not @is_drawn()
  claim not result.has_draws and result.position() == @position() and result.turn == @turn

  Game { ..self, has_draws: false, times_seen: 1 }
}

// This counts the moves of both sides.
pub fn Game.moves_made(self) -> Int { 2 * (@round - 1) + moves_before(@turn) }

pub fn Game.position(self) -> Position { Position { places: @places, brakes: @brakes } }
pub fn Game.place(self, horse: Horse) -> Place { @places[Int(horse)] }
pub fn Game.brake(self, ring: Ring) -> Brake { @brakes[Int(ring)] }
pub fn Game.is_free(self, stall: Stall) -> Bool { not @places.has(:riding(stall)) }
pub fn Game.is_open(self, gate: Gate) -> Bool { not @places.has(:home(gate)) }

// The gate that this stall is a mark of, if that gate is still open.
pub fn Game.open_gate_from(self, stall: Stall) -> Gate? {
  gate = try gate_from(@meadow, stall)
  if @is_open(gate) { gate } else { none }
}

pub fn Game.stall(self, horse: Horse) -> Stall? {
  :riding(stall) = @place(horse) else return none
  stall
}

spec fn Game.horses_home(self, side: Side) -> Int {
  first = if side == :children { 0 } else { 4 }
  @places[first..first + 4].count(place => place is :home(_))
}

pub fn Game.score(self, side: Side) -> Int {
  claim result == @horses_home(side)

  Horse.all.count(horse => horse.side == side and @place(horse) is :home(_))
}

pub fn Game.gates_of(self, side: Side) -> List<Gate> {
  claim every gate: Gate {
    result.has(gate) == any horse: Horse { horse.side == side and @place(horse) == :home(gate) }
  }

  Gate.all.filter(gate => side.horses().any(horse => @place(horse) == :home(gate)))
}

pub fn Game.winner(self) -> Side? {
  // A side has won just when three of its horses are home, so both can't have three.
  claim every side: Side { (result == side) == (@horses_home(side) >= 3) }

  // The gates can't run out before somebody has won.
  claim if result is none {
    any gate: Gate { @is_open(gate) }
  }

  proof five_get_home_at_most(@places)
  Side.all.first_where(side => @score(side) >= horses_to_win)
}

// This takes just the places, since a Game's claims about its history slow the proof down.
proof fn five_get_home_at_most(places: Places) {
  require every a in 0..8 {
    every b in 0..a { places[a] is :grazing(_) or places[a] != places[b] }
  }

  claim places.count(place => place is :home(_)) <= 5

  prove every gate: Gate { places.count(place => place == :home(gate)) <= 1 }

  each_is_at_one_gate(places)
}

proof fn each_is_at_one_gate(places: [Place]) {
  claim places.count(place => place is :home(_))
    == Gate.all.sum(gate => places.count(place => place == :home(gate)))

  if places.size > 0 { each_is_at_one_gate(places[..places.size - 1]) }
}

pub fn Game.is_drawn(self) -> Bool {
  claim result == any position: Position { @history.times(position) >= 3 }

  // A draw never takes away a win, and the rings stand still after it.
  claim if result { @winner() is none and not @are_rings_due() }
  claim if result { @has_draws }

  @times_seen >= times_to_draw
}

pub fn Game.is_over(self) -> Bool { @is_drawn() or @winner() is not none }

// A draw is found at the start of a round, which then isn't played.
pub fn Game.rounds_played(self) -> Int {
  if @is_drawn() { @round - 1 } else { @round }
}

// The side that has to move, or none if the rings are due to turn or the game is over.
pub fn Game.mover(self) -> Side? {
  claim every asked: Side {
    (result == asked) == (@turn == :side(asked) and @winner() is none and not @is_drawn())
  }

  :side(side) = @turn else return none
  if @is_over() { none } else { side }
}

fn Game.obstacles(self) -> Obstacles {
  claim every place in @places {
    match place {
      :riding(_) => true
      :grazing(grazing) => result.grazers.has(grazing.spot)
      :home(gate) => result.taken_gates.has(gate)
    }
  }

  // Nothing else is in the way.
  claim every spot in result.grazers {
    any place in @places { place is :grazing(grazing) and grazing.spot == spot }
  }

  claim every gate in result.taken_gates { @places.has(:home(gate)) }

  var obstacles = Obstacles {}
  for place in @places {
    match place {
      :riding(_) => continue
      :grazing(grazing) => obstacles.grazers.push(grazing.spot)
      :home(gate) => obstacles.taken_gates.push(gate)
    }
  }

  obstacles
}

// The gallop that a horse would make if it bolted now. There's none if it isn't riding, or if a
// grazing horse leaves it no room to land.
pub fn Game.preview(self, horse: Horse) -> Gallop? {
  claim if result is some(shown) { shown.from == @stall(horse) }

  // It's the traced gallop, so all of trace_gallop's claims hold for it.
  claim if @place(horse) is :riding(stall) {
    traced = trace_gallop(@meadow, stall, @obstacles())
    if is_on_carousel(traced.landing) { result is none } else { result == traced }
  } else {
    result is none
  }

  // No horse ever lands on the carousel, or on top of one that's grazing.
  claim if result is some(shown) { not is_on_carousel(shown.landing) }
  claim every place in @places {
    if result is some(shown) and place is :grazing(other) {
      not are_within(shying_distance, shown.landing, other.spot)
    }
  }

  claim if result is some(shown) and shown.ending is :through(gate) { @is_open(gate) }

  gallop = trace_gallop(@meadow, try @stall(horse), @obstacles())
  if is_on_carousel(gallop.landing) { none } else { gallop }
}

pub fn Game.can_score(self, horse: Horse) -> Bool {
  claim result == (@preview(horse) is some(shown) and shown.ending is :through(_))

  @preview(horse)?.ending is some(:through(_))
}

// The stall that a horse would shift to, if there is one and it's free.
pub fn Game.shift_target(self, horse: Horse, way: Way) -> Stall? {
  target = try (try @stall(horse)).beside(way)
  if @is_free(target) { target } else { none }
}

spec fn Game.has_free_stall_beside(self, horse: Horse, way: Way) -> Bool {
  @place(horse) is :riding(from)
    and from.beside(way) is some(to)
    and every other: Horse { @place(other) != :riding(to) }
}

pub fn Game.allows(self, move: Move) -> Bool {
  claim result == match move {
    :shift(horse, way) => @mover() == horse.side and @has_free_stall_beside(horse, way)
    :brake(ring) => @mover() is not none and @brake(ring) is :off | :held
    :bolt(horse) => @mover() == horse.side and @preview(horse) is not none
  }

  side = @mover() else return false
  match move {
    :shift(horse, way) => horse.side == side and @shift_target(horse, way) is not none
    :brake(ring) => @brake(ring) != :cooling
    :bolt(horse) => horse.side == side and @preview(horse) is not none
  }
}

// Returns false, and changes nothing, if the move isn't allowed.
pub fn Game.play(edit self, move: Move) -> Bool {
  claim result == (old self).allows(move)
  claim if not result { identical(self, old self) }
  claim @meadow == old @meadow and @has_draws == old @has_draws

  // The children move, then the parents, and then the rings are to turn.
  claim if result {
    (old @turn, @turn) is (:side(:children), :side(:parents)) | (:side(:parents), :rings)
  }

  claim @round == old @round

  // Nobody moves after a draw, and no position is counted in the middle of a round.
  claim if (old self).is_drawn() { not result }
  claim identical(@history, old @history) and @times_seen == old @times_seen

  // A shift takes its horse to the stall beside it.
  claim if result and move is :shift(horse, way) {
    (old self).place(horse) is :riding(from)
      and @place(horse) is :riding(to)
      and from.beside(way) == to
  }

  // A brake holds the ring that it names, and nothing else touches a brake.
  claim every ring: Ring {
    @brake(ring) == if result and move == :brake(ring) { :held } else { (old self).brake(ring) }
  }

  // A bolt ends exactly where its preview shows.
  claim if result and move is :bolt(horse) {
    (old self).preview(horse) is some(shown) and match @place(horse) {
      :home(gate) => shown.ending == :through(gate)
      :grazing(grazing) => grazing.spot == shown.landing and shown.ending is not :through(_)
      :riding(_) => false
    }
  }

  // A horse that misses the gates keeps its seat, and has all of its grazing still to do.
  claim if result and move is :bolt(horse) and @place(horse) is :grazing(grazing) {
    (old self).place(horse) == :riding(grazing.seat) and grazing.rounds_left == 3
  }

  // The first to three wins: nobody moves after that, and a side wins only by its own bolt.
  claim if (old self).winner() is not none { not result }
  claim if result and @winner() is some(side) { old @turn == :side(side) and move is :bolt(_) }

  // A turn moves only the horse that it names, and never one of the other side's.
  claim every horse: Horse {
    @place(horse) == (old self).place(horse)
      or (old @turn == :side(horse.side) and move.horse() == horse)
  }

  if not @allows(move) { return false }
  match move {
    :shift(horse, way) => @places[Int(horse)] = :riding(@shift_target(horse, way) else never)
    :brake(ring) => @brakes[Int(ring)] = :held
    :bolt(horse) => @places[Int(horse)] = place_after(@preview(horse) else never)
  }

  @turn = if @turn == :side(:children) { :side(:parents) } else { :rings }
  true
}

pub fn Move.horse(self) -> Horse? {
  match self {
    :shift(horse, _) | :bolt(horse) => horse
    :brake(_) => none
  }
}

fn place_after(gallop: Gallop) -> Place {
  if gallop.ending is :through(gate) { return :home(gate) }
  :grazing(Grazing { seat: gallop.from, spot: gallop.landing, rounds_left: grazing_rounds })
}

// The stalls that a ring will advance at the end of this round.
pub fn Game.advance(self, ring: Ring) -> Advance {
  if @brake(ring) == :held { 0 } else { @meadow.rate(ring) }
}

// Where this stall will be when the rings have turned.
pub fn Game.carried(self, stall: Stall) -> Stall { stall.advanced(@advance(stall.ring)) }

pub fn Game.are_rings_due(self) -> Bool { @turn == :rings and @winner() is none }

// Ends the round.
pub fn Game.turn_rings(edit self) {
  require @are_rings_due()

  // Each unbraked ring advances its whole number of stalls, and a braked one stands still.
  claim every horse: Horse {
    if (old self).place(horse) is :riding(stall) {
      @place(horse) == :riding(
        if (old self).brake(stall.ring) == :held {
          stall
        } else {
          stall.advanced(@meadow.rate(stall.ring))
        }
      )
    }
  }

  // Nobody loses a horse that's home.
  claim every horse: Horse {
    if (old self).place(horse) is :home(gate) { @place(horse) == :home(gate) }
  }

  // A brake cools for just the one round, so no ring can be held for two rounds running.
  claim every ring: Ring {
    @brake(ring) == if (old self).brake(ring) == :held { :cooling } else { :off }
  }

  // A grazing horse stays on its spot and counts down, while its seat rides on. It's back in that
  // seat when its time is up, and waits only if another horse is there.
  claim every horse: Horse {
    if (old self).place(horse) is :grazing(was) {
      ring = was.seat.ring
      is_held = (old self).brake(ring) == :held
      seat = if is_held { was.seat } else { was.seat.advanced(@meadow.rate(ring)) }
      match @place(horse) {
        :riding(stall) => was.rounds_left <= 1 and stall == seat
        :grazing(now) => now.spot == was.spot
          and now.seat == seat
          and if was.rounds_left > 1 {
            now.rounds_left == was.rounds_left - 1
          } else {
            now.rounds_left == 0 and @places.has(:riding(seat))
          }
        :home(_) => false
      }
    }
  }

  // The position that the next round begins with has come up once more, and no other has.
  claim every position: Position {
    @history.times(position)
      == (old @history).times(position) + Int(@has_draws and position == @position())
  }

  claim @turn == :side(:children) and @round == old @round + 1
  claim @meadow == old @meadow and @has_draws == old @has_draws

  @places = @places_next_round()
  for edit brake in @brakes {
    brake = if brake == :held { :cooling } else { :off }
  }

  @turn = :side(:children)
  @round += 1
  if not @has_draws { return }
  position = Position { places: @places, brakes: @brakes }
  @history.add(position)
  @times_seen = @history.times(position)
}

// Where the horses would be if the rings turned now, with the brakes as they stand.
pub fn Game.places_next_round(self) -> Places {
  claim every a in 0..8 {
    every b in 0..a { result[a] is :grazing(_) or result[a] != result[b] }
  }

  var places = copy @places
  for edit place in places { place = @after_turning(place) }
  with_grazers_back(places)
}

// An empty seat has to move too, or a horse could come back and block the same lane for ever.
fn Game.after_turning(self, place: Place) -> Place {
  match place {
    :riding(stall) => :riding(@carried(stall))
    :grazing(grazing) => {
      rounds_left = max(grazing.rounds_left - 1, 0)
      :grazing(Grazing { ..grazing, seat: @carried(grazing.seat), rounds_left })
    }
    :home(_) => place
  }
}

// A horse that has finished grazing trots back to its seat, as soon as that's free.
fn with_grazers_back(before: Places) -> Places {
  claim every at in 0..8 {
    if before[at] is :grazing(grazing) and grazing.rounds_left == 0 {
      seated = Place.riding(grazing.seat)
      result[at] == seated or (result[at] == before[at] and result.has(seated))
    } else {
      result[at] == before[at]
    }
  }

  var places = before
  for at in 0..8 {
    :grazing(grazing) = places[at] else continue
    if grazing.rounds_left == 0 and not places.has(:riding(grazing.seat)) {
      places[at] = :riding(grazing.seat)
    }
  }

  places
}

// The game after a move, and after the rings have turned if that move ends the round.
pub fn Game.at_next_turn(self, move: Move) -> Game {
  claim result == by_the_rules(self, move)
  claim result.meadow == @meadow and result.has_draws == @has_draws

  // That move has won, or it's the other side's turn, or the round has ended in a draw.
  claim @mover() is some(side)
    and (result.winner() == side
      or result.mover() == side.other()
      or (side == :parents and result.is_drawn()))
  claim result.round == @round + Int(result.mover() == :children or result.is_drawn())

  @after_move(move).after_rings()
}

// A whole turn, in terms of `play` and `turn_rings`, whose claims say what each of them does.
spec fn by_the_rules(game: Game, move: Move) -> Game {
  var next = game
  was_played = next.play(move)
  if was_played and game.turn == :side(:parents) and next.winner() is none { next.turn_rings() }
  next
}

// These are the two halves of at_next_turn, which the live game shows one at a time.
pub fn Game.after_move(self, move: Move) -> Game {
  var next = self
  if not next.play(move) { panic("the move isn't allowed") }
  next
}

pub fn Game.after_rings(take self) -> Game {
  if @are_rings_due() { @turn_rings() }
  self
}

pub fn Game.legal_moves(self) -> List<Move> {
  claim every move in result { @allows(move) }
  claim every move: Move {
    if @allows(move) { result.has(move) }
  }

  all_moves.filter(move => @allows(move))
}

const all_moves: List<Move> = Horse.all.map(horse => Move.bolt(horse))
  + Horse.all.flat_map(horse => Way.all.map(way => Move.shift(horse, way)))
  + Ring.all.map(ring => Move.brake(ring))

// Whoever has to move can always do so.
pub proof fn nobody_is_stuck(game: Game) {
  claim if game.mover() is not none {
    any ring: Ring { game.allows(:brake(ring)) }
  }
}

// No hoofprint of a full gallop from this stall is in a grazing horse's circle.
spec fn Game.is_lane_clear(self, stall: Stall) -> Bool {
  every stride in 1..=stall.ring.strides {
    every place in @places {
      if place is :grazing(grazing) {
        not are_within(shying_distance, @meadow.lane(stall).hoofprint(stride), grazing.spot)
      }
    }
  }
}

// This carries what `deal` claims of the empty meadow into play. A horse with a clear lane can
// bolt, and from an open gate's mark it goes through that gate.
pub proof fn a_clear_lane_can_be_run(game: Game, horse: Horse, stall: Stall, gate: Gate) {
  require game.mover() == horse.side, game.place(horse) == :riding(stall)
  require has_room_to_land(game.meadow, stall), game.is_lane_clear(stall)

  // This leaves out only a meadow that's so vast that measuring it overflows.
  require gate_from(game.meadow, stall) returns _
  require game.preview(horse) returns _

  claim game.allows(:bolt(horse))
  claim if gate_from(game.meadow, stall) == gate and game.is_open(gate) {
    game.preview(horse) is some(shown) and shown.ending == :through(gate)
  }

  only_its_lane_matters(game.meadow, stall, game.obstacles())
}
