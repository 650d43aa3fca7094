// The carousel has three rings of twelve stalls. A stall is named for where it stands just now,
// like an hour on a clock, so a horse on a turning ring goes from one stall to another.

pub const stalls_per_ring = 12

// Lengths are in the units of the picture. `strides` is the length of a full gallop from the ring.
pub table Ring | radius: Int | strides: Int {
  inner        | 106         | 7
  middle       | 160         | 10
  outer        | 214         | 13
}

// Outer rings give longer gallops.
claim every a: Ring, b: Ring {
  if a.radius < b.radius { a.strides < b.strides }
}

// Hour 0 is at the top, and the hours go clockwise.
pub type Hour = Int where 0 <= it < stalls_per_ring

// The stalls that a ring advances in a round. It's negative for a ring that turns counterclockwise.
pub type Advance = Int where -3 <= it <= 3

// How far a ring advances when it isn't braked.
pub type Rate = Int where -3 <= it <= 3 and it != 0

pub data Stall { ring: Ring, hour: Hour }

pub const all_stalls: List<Stall> = Ring.all.flat_map(ring => stalls_of(ring))

fn stalls_of(ring: Ring) -> List<Stall> {
  List.filled_by(stalls_per_ring, hour => Stall { ring, hour })
}

pub type Way = inward | outward

table ring_beside(ring: Ring, way: Way) -> Ring? {
  :inner  | :outward => :middle
  :middle | :outward => :outer
  :middle | :inward  => :inner
  :outer  | :inward  => :middle
  _       | _        => none
}

// The stall that a horse shifts to, or none if that would take it off the rings.
pub fn Stall.beside(self, way: Way) -> Stall? {
  spec step = if way == :outward { 1 } else { -1 }
  claim (result is not none) == (0 <= Int(@ring) + step < 3)
  claim if result is some(next) { next.hour == @hour and Int(next.ring) == Int(@ring) + step }

  Stall { ring: try ring_beside(@ring, way), hour: @hour }
}

pub fn Stall.advanced(self, stalls: Advance) -> Stall {
  claim result.ring == @ring and (result.hour - @hour - stalls) % 12 == 0

  Stall { ring: @ring, hour: (@hour + stalls + stalls_per_ring) % stalls_per_ring }
}
