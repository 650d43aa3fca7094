import ./herd { Horse }
import ./samples { square_meadow }
import ./timetable { Timetable }

test "a layout is refused if no gallop gets to one of its gates" {
  expect can_reach_every_gate(square_meadow)

  // The lane from inner(0) points at this spot, but the horse tires first.
  var too_far = square_meadow
  too_far.gates[0] = Point { x: 527, y: -106 }
  expect not can_reach_every_gate(too_far)
}

test "a lane that clips a gatepost is a near miss" {
  var nudged = deal(1).meadow
  expect not has_near_miss(nudged)
  nudged.gates[Int(Gate.heart)].y -= 30
  expect has_near_miss(nudged)
}

test "a number always gives the same deal, and the next number another" {
  expect deal(7) == deal(7) and deal(7).meadow != deal(8).meadow
}

test "gates are on the fence, speeds differ, and nobody starts on a mark" (number: MeadowNumber) {
  game = deal(number)
  for gate in game.meadow.gates {
    expect gate.is_within(444, game.meadow.center) and not gate.is_within(436, game.meadow.center)
  }

  expect game.meadow.rates.map(rate => rate.abs()).sorted() == [1, 2, 3]
  for horse in Horse.all {
    gallop = game.preview(horse) else panic("{horse.title} can't bolt")
    expect gallop.ending is not :through(_)
  }
}

test "the sides start straight across from each other" (number: MeadowNumber) {
  game = deal(number)
  for at in 0..4 {
    child = game.stall(Horse.all[at]) else panic("a horse isn't riding")
    expect game.stall(Horse.all[at + 4]) == child.advanced(3).advanced(3)
  }
}

test "a horse can make its way from any stall to any gate, and bolt through it" (
  number: MeadowNumber,
) {
  dealt = deal(number)
  timetable = Timetable(dealt.meadow)
  for stall in all_stalls {
    expect timetable.rounds_from(stall).all(rounds => rounds < all_stalls.size)
    gate = gate_from(dealt.meadow, stall) else continue
    var places = copy dealt.places
    places[0] = :riding(stall)
    game = Game.start(dealt.meadow, places) else panic("a horse starts on a mark")
    expect game.at_next_turn(:bolt(:pip)).place(:pip) == :home(gate)
  }
}

fn numbers_of(game: Game) -> List<Int> {
  var numbers: List<Int> = [game.meadow.center.x, game.meadow.center.y]
  for rate in game.meadow.rates { numbers.push(rate) }
  for gate in game.meadow.gates { numbers.extend([gate.x, gate.y]) }
  for horse in Horse.all {
    stall = game.stall(horse) else panic("{horse.title} isn't riding")
    numbers.extend([Int(stall.ring), stall.hour])
  }

  numbers
}

fn gates_in_lane(meadow: Meadow, stall: Stall) -> Int {
  lane = meadow.lane(stall)
  meadow.gates.count(gate => lane.leads_to(gate))
}

// The proof says nothing about a deal that never ends. And a save holds only its meadow's number,
// so if this checksum changes, somebody's saved game has changed with it.
test "every number deals a meadow, and the one that it always has" {
  set_time_limit(120s)
  var checksum = 0
  for number in 1..=meadow_count {
    game = deal(number)
    expect game.mover() == :children
    expect all_stalls.all(stall => gates_in_lane(game.meadow, stall) <= 1)
    for part in numbers_of(game) { checksum = (checksum * 2003 + part).floor_mod(1_000_000_007) }
  }

  expect checksum == 236_213_602
}
