// The rules measure in whole numbers, so that every browser agrees on where a gallop ends.
import ./carousel { Hour }

// The carousel's hub is the origin, and y points down.
pub data Point { x: Int, y: Int }

pub const hub = Point { x: 0, y: 0 }

// A direction is a Point that's this far from the origin.
pub const unit = 1000

const sines = [0, 500, 866, 1000, 866, 500, 0, -500, -866, -1000, -866, -500]

pub fn direction(hour: Hour) -> Point {
  claim is_direction(result)

  Point { x: sines[hour], y: sines[(hour + 9) % 12] }
}

pub spec fn is_direction(point: Point) -> Bool {
  999_950 <= point.x * point.x + point.y * point.y <= 1_000_000
}

// Hour 0 points up, and each hour is 30 degrees clockwise of the last: the sine of that is a half.
pub proof fn the_hours_go_round(hour: Hour) {
  spec now = direction(hour)
  spec next = direction((hour + 1) % 12)
  claim direction(0) == Point { x: 0, y: -1000 }
  claim 499_950 <= now.x * next.y - now.y * next.x <= 500_000
  claim now.x * next.x + now.y * next.y > 0
}

pub fn Point.minus(self, other: Point) -> Point { Point { x: @x - other.x, y: @y - other.y } }

pub fn Point.moved(self, heading: Point, length: Int) -> Point {
  Point { x: @x + heading.x * length / unit, y: @y + heading.y * length / unit }
}

// How far this point is ahead of someone at the origin who faces along `heading`.
pub fn Point.ahead(self, heading: Point) -> Int { (@x * heading.x + @y * heading.y) / unit }

// How far it is to their left or right.
pub fn Point.aside(self, heading: Point) -> Int { (@x * heading.y - @y * heading.x).abs() / unit }

// Claims measure with this, so that they don't share the code's arithmetic.
pub spec fn are_within(distance: Int, a: Point, b: Point) -> Bool {
  opaque
  (a.x - b.x) * (a.x - b.x) + (a.y - b.y) * (a.y - b.y) < distance * distance
}

pub fn Point.is_within(self, distance: Int, other: Point) -> Bool {
  claim result == are_within(distance, self, other)

  gap = @minus(other)
  gap.x * gap.x + gap.y * gap.y < distance * distance
}
