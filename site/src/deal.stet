// Deals the layout that goes with a meadow's number. Chance proposes one, and a proved check
// decides.
import math { tau }
import random { Rng }
import ./carousel { Rate, Ring, Stall, all_stalls }
import ./gallop { Obstacles, gate_from, has_room_to_land, trace_gallop }
import ./game { Game }
import ./geometry { Point, hub }
import ./herd { Places }
import ./meadow { Gate, Lane, Meadow, fence_radius, gate_half_width }

pub const meadow_count = 9999

const hub_offset = 105.0
const gate_spacing = 300
const starting_rings: [Ring; 4] = [:outer, :middle, :inner, :inner]

pub type MeadowNumber = Int where 1 <= it <= meadow_count, "Choose a meadow from 1 to 9999."

pub fn deal(number: MeadowNumber) -> Game {
  // Each gate can be reached from some stall.
  claim can_reach_every_gate(result.meadow)

  // The fence is never so close that a horse can't bolt.
  claim every stall: Stall { has_room_to_land(result.meadow, stall) }

  // The children begin, with every horse on the carousel.
  claim result.is_at_first_turn() and every place in result.places { place is :riding(_) }

  var rng = random.new(number)
  loop {
    meadow = propose_meadow(edit rng) else continue
    places = seat_horses(meadow, edit rng) else continue
    if has_near_miss(meadow) or not can_reach_every_gate(meadow) { continue }
    if not all_stalls.all(stall => has_room_to_land(meadow, stall)) { continue }
    return Game.start(meadow, places) else continue
  }
}

fn can_reach_every_gate(meadow: Meadow) -> Bool {
  claim result == every gate: Gate {
    any stall in all_stalls { gate_from(meadow, stall) == gate }
  }

  Gate.all.all(gate => all_stalls.any(stall => gate_from(meadow, stall) == gate))
}

fn propose_meadow(edit rng: Rng) -> Meadow? {
  angle = rng.float() * tau
  center = Point { x: rounded(hub_offset * angle.cos()), y: rounded(hub_offset * angle.sin()) }

  // No lane leads to the hub, so the gates wait there until they're placed.
  var meadow = Meadow { center, rates: propose_rates(edit rng), gates: [hub; 5] }
  var crossings = fence_crossings(meadow)
  rng.shuffle(edit crossings)
  [a, b, c, d, e, ..] = well_spaced(crossings) else return none
  meadow.gates = [a, b, c, d, e]
  meadow
}

// It would look wrong for the fence to stop a horse that's heading between two gateposts.
fn has_near_miss(meadow: Meadow) -> Bool {
  fence_crossings(meadow)
    .any(point => meadow.gates.any(gate => point.is_within(gate_half_width, gate)))
}

// The rings get three different speeds, and one of them turns against the other two.
fn propose_rates(edit rng: Rng) -> [Rate; 3] {
  var rates: [Rate; 3] = if rng.below(2) == 0 { [1, 2, 3] } else { [-1, -2, -3] }
  rng.shuffle(edit rates)
  contrary = rng.below(3)
  rates[contrary] = -rates[contrary]
  rates
}

// The points at which the gallops that are long enough meet the fence.
fn fence_crossings(meadow: Meadow) -> List<Point> {
  all_stalls
    .filter(stall => trace_gallop(meadow, stall, Obstacles {}).ending == :at_fence)
    .map(stall => fence_crossing(meadow.lane(stall), meadow.center))
}

fn fence_crossing(lane: Lane, center: Point) -> Point {
  offset = center.minus(lane.start)
  half_chord = F64(fence_radius.pow(2) - offset.aside(lane.heading).pow(2)).sqrt()
  lane.start.moved(lane.heading, offset.ahead(lane.heading) + rounded(half_chord))
}

fn well_spaced(points: [Point]) -> List<Point> {
  var kept = List<Point>()
  for point in points {
    if not kept.any(other => point.is_within(gate_spacing, other)) { kept.push(point) }
  }

  kept
}

// To be fair, each of the parents' horses starts straight across from one of the children's.
fn seat_horses(meadow: Meadow, edit rng: Rng) -> Places? {
  claim if result is some(seated) {
    every place in seated { place is :riding(_) }
  }

  var places: Places = [:riding(all_stalls[0]); 8]
  for at, ring in starting_rings {
    stall = Stall { ring, hour: rng.below(12) }
    across = Stall { ring, hour: (stall.hour + 6) % 12 }
    if is_at_or_before_mark(meadow, stall) or is_at_or_before_mark(meadow, across) { return none }
    places[at] = :riding(stall)
    places[at + 4] = :riding(across)
  }

  places
}

// No horse is dealt onto a mark, or carried to one by the first turn of the rings.
fn is_at_or_before_mark(meadow: Meadow, stall: Stall) -> Bool {
  next = stall.advanced(meadow.rate(stall.ring))
  gate_from(meadow, stall) is not none or gate_from(meadow, next) is not none
}

fn rounded(length: F64) -> Int {
  length.round().to_int() else panic("a length is out of range")
}
