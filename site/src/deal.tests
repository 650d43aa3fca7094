import ./herd { Horse }
import ./samples { square_meadow }

test "a layout is refused if no gallop gets to one of its gates" {
  expect can_reach_every_gate(square_meadow)

  // The lane from inner(0) points at this spot, but the horse tires first.
  var too_far = square_meadow
  too_far.gates[0] = Point { x: 527, y: -106 }
  expect not can_reach_every_gate(too_far)
}

test "a number always gives the same deal, and the next number another" {
  expect deal(7) == deal(7) and deal(7).meadow != deal(8).meadow
}

test "gates are on the fence, speeds differ, and nobody starts on a mark" (number: MeadowNumber) {
  game = deal(number)
  for gate in game.meadow.gates {
    expect gate.is_within(444, game.meadow.center) and not gate.is_within(436, game.meadow.center)
  }

  expect game.meadow.rates.map(rate => rate.abs()).sorted() == [1, 2, 3]
  for horse in Horse.all {
    gallop = game.preview(horse) else panic("{horse.title} can't bolt")
    expect gallop.ending is not :through(_)
  }
}
