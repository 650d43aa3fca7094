import ./samples { inner, middle, outer, square_meadow }

fn end_of(from: Stall, obstacles: Obstacles = Obstacles {}) -> (Ending, Int, Int) {
  gallop = trace_gallop(square_meadow, from, obstacles)
  (gallop.ending, gallop.landing.x, gallop.landing.y)
}

fn grazer_at(x: Int, y: Int) -> Obstacles { Obstacles { grazers: [Point { x, y }] } }

test "the ring decides the direction and the length" {
  expect end_of(inner(3)) == (:tired, 106, 280)
  expect end_of(middle(3)) == (:tired, 160, -400)
  expect end_of(outer(0)) == (:through(:sun), 440, -214)
}

test "the fence stops a horse that misses the gates" {
  expect end_of(middle(9)) == (:at_fence, -160, 320)
}

test "a gate that's taken stops a horse in front of it" {
  taken = Obstacles { taken_gates: [:sun] }
  expect end_of(outer(0), taken) == (:at_taken_gate(:sun), 440, -214)
  expect end_of(outer(3), taken).0 == :through(:heart)
}

test "a grazing horse blocks a lane that it's in, and not one that it's beside" {
  expect end_of(outer(0), grazer_at(320, -214)) == (:at_horse, 240, -214)
  expect end_of(outer(0), grazer_at(320, -163)) == (:at_horse, 280, -214)
  expect end_of(outer(0), grazer_at(320, -162)).0 == :through(:sun)
}

test "a gate behind the horse doesn't count" {
  reversed = Meadow { ..square_meadow, rates: [3, -2, -1] }
  expect gate_from(square_meadow, outer(3)) == :heart
  expect gate_from(reversed, outer(3)) is none
}

test "a taken gate doesn't stop a horse whose lane leads to an open one too" {
  var twinned = square_meadow
  twinned.gates[Int(Gate.star)] = twinned.gate_point(:sun)
  gallop = trace_gallop(twinned, outer(0), Obstacles { taken_gates: [:sun] })
  expect gallop.ending == :through(:star)
}

test "a fence that's too close leaves no room to land, even on a mark" {
  cramped = Meadow { ..square_meadow, center: Point { x: -250, y: 0 } }
  expect gate_from(cramped, outer(0)) == :sun and not has_room_to_land(cramped, outer(0))
  expect has_room_to_land(square_meadow, outer(0))
}

// The claims take this distance from the code, so only a test can pin it.
test "a lane may miss a gate's middle by 22 on either side, and no more" {
  miss = each(-23, -22, 22, 23)
  var nudged = square_meadow
  nudged.gates[Int(Gate.sun)].y += miss
  expect (gate_from(nudged, outer(0)) == :sun) == (miss.abs() == 22)
}

test "a horse stands 24 clear of the fence and of the carousel" {
  expect square_meadow.is_inside_fence(Point { x: 515, y: 0 })
  expect not square_meadow.is_inside_fence(Point { x: 516, y: 0 })
  expect is_on_carousel(Point { x: 0, y: 269 }) and not is_on_carousel(Point { x: 0, y: 270 })
}
