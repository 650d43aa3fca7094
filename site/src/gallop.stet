// Works out where a bolt ends. A horse leaps over the other riders, and then goes a stride at a
// time until it tires, meets a grazing horse or comes to the fence.
import ./carousel { Stall }
import ./geometry { Point, are_within }
import ./meadow { Gate, Lane, Meadow, is_on_carousel }

// A galloping horse never sets a hoof this close to a grazing one.
pub const shying_distance = 52

// The horses that have already escaped, which either graze in the meadow or hold a gate.
pub data Obstacles { grazers: List<Point> = [], taken_gates: List<Gate> = [] }

pub type Ending = through(Gate) | at_taken_gate(Gate) | at_fence | at_horse | tired

// `landing` is the last hoofprint inside the fence.
pub data Gallop { from: Stall, strides: Int, landing: Point, ending: Ending }

pub spec fn Obstacles.cover(self, point: Point) -> Bool {
  opaque
  any grazer in @grazers { are_within(shying_distance, point, grazer) }
}

fn Obstacles.crowd(self, point: Point) -> Bool {
  claim result == @cover(point)

  @grazers.any(grazer => point.is_within(shying_distance, grazer))
}

pub fn trace_gallop(meadow: Meadow, from: Stall, obstacles: Obstacles) -> Gallop {
  spec line = meadow.lane(from)
  spec next = line.hoofprint(result.strides + 1)
  spec has_strides_left = result.strides < from.ring.strides
  spec meets_fence = has_strides_left and not obstacles.cover(next) and not meadow.encloses(next)
  claim result.from == from and result.landing == line.hoofprint(result.strides)
  claim 0 <= result.strides <= from.ring.strides

  // It never tramples a horse, jumps the fence or shares a gate.
  claim every stride in 1..=result.strides {
    meadow.encloses(line.hoofprint(stride)) and not obstacles.cover(line.hoofprint(stride))
  }

  claim if result.ending is :through(gate) {
    line.aims_at(meadow.gate_point(gate)) and not obstacles.taken_gates.has(gate)
  }

  claim every grazer in obstacles.grazers {
    result.strides == 0 or not are_within(shying_distance, result.landing, grazer)
  }

  // It stops only for the reason that it gives.
  claim match result.ending {
    :tired => result.strides == from.ring.strides
    :at_horse => has_strides_left and obstacles.cover(next)
    :through(_) => meets_fence
    :at_taken_gate(gate) =>
      meets_fence and line.aims_at(meadow.gate_point(gate)) and obstacles.taken_gates.has(gate)
    :at_fence => meets_fence and every gate: Gate { not line.aims_at(meadow.gate_point(gate)) }
  }

  // A horse that gets as far as an open gate is never turned away. Of two, it takes the first.
  claim every gate: Gate {
    if meets_fence and line.aims_at(meadow.gate_point(gate)) {
      obstacles.taken_gates.has(gate)
        or (result.ending is :through(used) and Int(used) <= Int(gate))
    }
  }

  lane = meadow.lane(from)
  for strides in 0..from.ring.strides {
    ahead = lane.hoofprint(strides + 1)
    is_crowded = obstacles.crowd(ahead)
    if is_crowded or not meadow.is_inside_fence(ahead) {
      ending = if is_crowded { Ending.at_horse } else { meet_fence(meadow, lane, obstacles) }
      return Gallop { from, strides, landing: lane.hoofprint(strides), ending }
    }
  }

  full = from.ring.strides
  Gallop { from, strides: full, landing: lane.hoofprint(full), ending: :tired }
}

fn meet_fence(meadow: Meadow, lane: Lane, obstacles: Obstacles) -> Ending {
  open = Gate.all.first_where(gate => {
    lane.leads_to(meadow.gate_point(gate)) and not obstacles.taken_gates.has(gate)
  })

  if open is some(gate) { return :through(gate) }
  taken = Gate.all.first_where(gate => lane.leads_to(meadow.gate_point(gate))) else return :at_fence
  :at_taken_gate(taken)
}

// The gate that a bolt from this stall goes through while the meadow is empty. Such a stall is
// called a mark of that gate.
pub fn gate_from(meadow: Meadow, stall: Stall) -> Gate? {
  claim every sought: Gate {
    (result == sought) == (trace_gallop(meadow, stall, Obstacles {}).ending == :through(sought))
  }

  :through(gate) = trace_gallop(meadow, stall, Obstacles {}).ending else return none
  gate
}

// Whether a bolt from this stall gets clear of the carousel while the meadow is empty.
pub fn has_room_to_land(meadow: Meadow, stall: Stall) -> Bool {
  not is_on_carousel(trace_gallop(meadow, stall, Obstacles {}).landing)
}

// Horses that graze outside a lane make no difference to it, and nor do other gates that are taken.
pub proof fn only_its_lane_matters(meadow: Meadow, from: Stall, obstacles: Obstacles) {
  spec line = meadow.lane(from)
  spec alone = trace_gallop(meadow, from, Obstacles {})
  spec in_company = trace_gallop(meadow, from, obstacles)

  require trace_gallop(meadow, from, Obstacles {}) returns _
  require trace_gallop(meadow, from, obstacles) returns _
  require every stride in 1..=from.ring.strides { not obstacles.cover(line.hoofprint(stride)) }

  claim in_company.landing == alone.landing
  claim if alone.ending is :through(gate) and not obstacles.taken_gates.has(gate) {
    in_company.ending == alone.ending
  }

  // Neither gallop can be the longer, since it would have crossed the fence that stopped the other.
  spec shorter = min(in_company.strides, alone.strides)
  spec next = line.hoofprint(shorter + 1)
  prove if shorter < in_company.strides { meadow.encloses(next) }

  // So they're the same length, and end on the same hoofprint.
  prove in_company.strides == alone.strides
}
