expect direction(0) == Point { x: 0, y: -1000 }
expect direction(4) == Point { x: 866, y: 500 }
expect hub.moved(direction(9), 40) == Point { x: -40, y: 0 }

test "a quarter of the clock is a right angle" {
  hour = each(0..12)
  point = hub.moved(direction(hour), 1000)
  expect point.ahead(direction((hour + 3) % 12)) == 0
  expect point.aside(direction(hour)) == 0
  expect 999 <= point.ahead(direction(hour)) <= 1000
}

test "a point at exactly the distance isn't within it" {
  expect not Point { x: 3, y: -4 }.is_within(5, hub)
  expect Point { x: 3, y: -4 }.is_within(6, hub)
}
