// The ground that a game is played on: a round fence with five gates, and the carousel inside it.
import ./carousel { Rate, Ring, Stall }
import ./geometry { Point, are_within, direction, hub, is_direction }

pub const fence_radius = 440
pub const carousel_radius = 246
pub const stride_length = 40
pub const gate_half_width = 44

// A standing horse needs this much room between its middle and the fence or the carousel.
const standing_room = 24

// A lane leads through a gate if it passes at least this close to the gate's middle.
const gate_leeway = 22

pub table Gate | title: Str {
  sun          | "Sun"
  heart        | "Heart"
  moon         | "Moon"
  clover       | "Clover"
  star         | "Star"
}

// `center` is the middle of the fence. The carousel stands off to one side, so some gates are
// farther from it than others.
pub data Meadow { center: Point, rates: [Rate; 3], gates: [Point; 5] }

// The straight line that a horse follows when it bolts.
pub data Lane { start: Point, heading: Point }

pub fn Lane.hoofprint(self, stride: Int) -> Point {
  claim is_along(self, stride * stride_length, result)

  @start.moved(@heading, stride * stride_length)
}

// The point is this far along the line, to less than a unit each way.
spec fn is_along(line: Lane, length: Int, point: Point) -> Bool {
  -1000 < (point.x - line.start.x) * 1000 - line.heading.x * length < 1000
    and -1000 < (point.y - line.start.y) * 1000 - line.heading.y * length < 1000
}

// The target is ahead, and no more than the leeway to one side. A heading is 1000 long, and a part
// of a unit doesn't count.
pub spec fn Lane.aims_at(self, target: Point) -> Bool {
  opaque
  (x, y) = (target.x - @start.x, target.y - @start.y)
  limit = (gate_leeway + 1) * 1000
  x * @heading.x + y * @heading.y >= 1000 and -limit < x * @heading.y - y * @heading.x < limit
}

pub fn Lane.leads_to(self, target: Point) -> Bool {
  claim result == @aims_at(target)

  offset = target.minus(@start)
  offset.ahead(@heading) > 0 and offset.aside(@heading) <= gate_leeway
}

pub fn stall_point(stall: Stall) -> Point {
  claim is_on_carousel(result)
  claim is_along(Lane { start: hub, heading: direction(stall.hour) }, stall.ring.radius, result)

  hub.moved(direction(stall.hour), stall.ring.radius)
}

pub fn is_on_carousel(point: Point) -> Bool {
  claim result == are_within(carousel_radius + standing_room, point, hub)

  point.is_within(carousel_radius + standing_room, hub)
}

pub fn Meadow.rate(self, ring: Ring) -> Rate { @rates[Int(ring)] }
pub fn Meadow.gate_point(self, gate: Gate) -> Point { @gates[Int(gate)] }

pub spec fn Meadow.encloses(self, point: Point) -> Bool {
  are_within(fence_radius - standing_room, point, @center)
}

pub fn Meadow.is_inside_fence(self, point: Point) -> Bool {
  claim result == @encloses(point)

  point.is_within(fence_radius - standing_room, @center)
}

pub fn Meadow.lane(self, stall: Stall) -> Lane {
  spec spoke = direction(stall.hour)
  claim result.start == stall_point(stall) and is_direction(result.heading)

  // The lane is a tangent, and points the way that the ring turns.
  claim spoke.x * result.heading.x + spoke.y * result.heading.y == 0
  claim (spoke.x * result.heading.y > spoke.y * result.heading.x) == (@rate(stall.ring) > 0)

  quarter_turn = if @rate(stall.ring) > 0 { 3 } else { 9 }
  Lane { start: stall_point(stall), heading: direction((stall.hour + quarter_turn) % 12) }
}
