import ./deal { deal, meadow_count }
import ./herd { Horse }
import ./samples { inner, middle }

test "horses 3 and 4 begin on the middle ring, each at its usual o'clock" {
  children = with_head_start(deal(1), :children)
  expect children.stall(:toffee) == middle(2) and children.stall(:comet) == middle(10)
  expect children.stall(:major) == inner(8) and children.stall(:velvet) == inner(4)

  parents = with_head_start(deal(1), :parents)
  expect parents.stall(:toffee) == inner(2) and parents.stall(:comet) == inner(10)
  expect parents.stall(:major) == middle(8) and parents.stall(:velvet) == middle(4)
}

test "a horse stays on the inner ring if a friend has its middle stall" {
  game = with_head_start(deal(2), :children)
  expect game.stall(:dot) == middle(5) and game.stall(:comet) == inner(5)
  expect game.stall(:toffee) == middle(3)
}

test "a horse stays on the inner ring if a rival has its middle stall" {
  game = with_head_start(deal(20), :parents)
  expect game.stall(:dot) == middle(2) and game.stall(:major) == inner(2)
  expect game.stall(:velvet) == middle(6)
}

// Each meadow is compared with the rule as a player would put it, by numbers and o'clocks.
test "on every meadow, a head start moves out horses 3 and 4, unless one has a horse 2 beside it" {
  set_time_limit(120s)
  var halved = [0, 0]
  for number in 1..=meadow_count {
    dealt = deal(number)
    for side in Side.all {
      game = with_head_start(dealt, side)
      expect game.meadow == dealt.meadow and game.mover() == :children and game.round == 1
      var moved = 0
      for horse in Horse.all {
        usual = dealt.stall(horse) else panic("{horse.title} isn't riding")
        ahead = middle(usual.hour)
        is_taken = dealt.stall(:dot) == ahead or dealt.stall(:maple) == ahead
        moves_out = horse.side == side and horse.number >= 3 and not is_taken
        expect game.stall(horse) == if moves_out { ahead } else { usual }
        expect (usual.ring == :inner) == (horse.number >= 3)
        moved += Int(moves_out)
      }

      expect moved >= 1
      halved[Int(side)] += Int(moved == 1)
    }
  }

  expect halved == [3340, 3340]
}
