expect all_stalls.size == 36 and Set.of(all_stalls).size == 36

test "a ring carries a horse past the top in either direction" {
  expect Stall { ring: :outer, hour: 11 }.advanced(3) == Stall { ring: :outer, hour: 2 }
  expect Stall { ring: :inner, hour: 1 }.advanced(-2) == Stall { ring: :inner, hour: 11 }
}

test "every alignment comes again after twelve rounds" (start: Stall, rate: Rate) {
  var stall = start
  for _ in 0..12 { stall = stall.advanced(rate) }
  expect stall == start
}

test "a shift goes to the next ring, and never off the carousel" {
  expect Stall { ring: :inner, hour: 4 }.beside(:outward) == Stall { ring: :middle, hour: 4 }
  expect Stall { ring: :inner, hour: 4 }.beside(:inward) is none
  expect Stall { ring: :outer, hour: 4 }.beside(:outward) is none
}
