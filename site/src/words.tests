import random { Rng }
import ./carousel { Stall, all_stalls }
import ./deal { MeadowNumber, deal }
import ./gallop { gate_from }
import ./herd { Place, Places }
import ./meadow { Meadow }
import ./samples { braking_for, game_with, grazing_at, inner, middle, outer, random_move }
import ./timetable { next_alignment }

test "a horse's outlook" {
  game = game_with([
    (:dot, :riding(outer(0))),
    (:toffee, :riding(inner(2))),
    (:comet, :home(:moon)),
    (:duke, grazing_at(0, 300, rounds_left: 2)),
    (:maple, grazing_at(300, 0, rounds_left: 0)),
  ])
  expect Horse.all[..6].map(horse => outlook(game, horse))
    == ["Clover in 2", "Sun now!", "No mark", "Home", "Back in 2", "Seat taken"]
  expect whereabouts(game, :dot) == "On the outer ring at 12 o'clock"
  expect whereabouts(game, :pip) == "On the middle ring at 4 o'clock"
}

test "a shift says where it leads, or why it can't be made" {
  game = game_with([(:dot, :riding(inner(4)))])
  expect shift_outlook(game, :pip, :outward) == "Moon in 2"
  expect shift_outlook(game, :pip, :inward) == "Stall taken"
  expect shift_outlook(game, :dot, :inward) == "No ring there"
}

fn bolt_words(from: Place, duke: Place) -> (Text, Text) {
  game = game_with([(:pip, from), (:duke, duke), (:maple, :home(:star))])
  (bolt_outlook(game, :pip), report(game, :bolt(:pip)))
}

test "a bolt is foretold and reported by how it ends" {
  (on_mark, away) = (Place.riding(outer(0)), Place.riding(inner(8)))
  expect bolt_words(on_mark, away) == ("Sun gate!", "Pip bolted through the Sun gate!")
  expect bolt_words(on_mark, :home(:sun))
    == ("Gate is shut", "Pip bolted, but the Sun gate was shut.")
  expect bolt_words(on_mark, grazing_at(320, -214, rounds_left: 2))
    == ("Blocked", "Pip bolted, and pulled up at a grazing horse.")
  expect bolt_words(:riding(middle(9)), away)
    == ("Stops at fence", "Pip bolted, and stopped at the fence.")
  expect bolt_words(:riding(inner(3)), away) == ("Falls short", "Pip bolted, and stopped to graze.")
}

test "a horse on a mark isn't promised a gate while the lane is blocked" {
  game = game_with([(:pip, :riding(outer(0))), (:duke, grazing_at(189, -231, rounds_left: 2))])
  expect outlook(game, :pip) == "Blocked" and bolt_outlook(game, :pip) == "No room to land"
}

test "a ring says how it turns, or what its brake is doing" {
  var game = game_with([])
  expect Ring.all.map(ring => ring_outlook(game, ring))
    == ["↻ 3 a round", "↺ 2 a round", "↻ 1 a round"]
  expect game.play(:brake(:outer)) and ring_outlook(game, :outer) == "Braked"
  expect report(game, :brake(:inner)) == "The parents braked the inner ring."
  expect game.play(:brake(:inner))
  game.turn_rings()
  expect ring_outlook(game, :outer) == "Brake cooling"
}

test "the tip warns of a rival on a mark before one that's a round away" {
  game = deal(19).at_next_turn(:shift(:dot, :outward)).at_next_turn(:shift(:maple, :outward))
  expect game.can_score(:maple) and next_alignment(game, :duke)?.rounds == 1
  expect tip(game, :children).starts_with("Look out! Maple is on the ")
}

fn away_from(seat: Stall, rounds_left: Int = 1) -> Place { grazing_at(0, 300, seat, rounds_left) }

const steer = "Steer a horse onto a colored mark, then bolt through that mark's gate."
const duke_is_due = "Look out! Duke will be back on the Sun mark next round."

// A horse that isn't listed rides the inner ring, which has no marks.
fn quiet_game_with(listed: [(Horse, Place)]) -> Game {
  game_with(Horse.all.map(horse => (horse, Place.riding(inner(Int(horse))))) + listed)
}

fn childrens_tip(listed: [(Horse, Place)]) -> Text { tip(quiet_game_with(listed), :children) }

test "a grazing rival is warned of once its time is up, if the gate is open" {
  expect childrens_tip([(:duke, away_from(outer(11), rounds_left: each(0, 1)))]) == duke_is_due
  expect childrens_tip([(:duke, away_from(outer(11), rounds_left: 2))]) == steer
  expect childrens_tip([(:duke, away_from(outer(0)))]) == steer
  expect childrens_tip([(:duke, away_from(outer(11))), (:pip, :home(:sun))]) == steer
}

test "a rival that would have to wait for its seat gets no warning" {
  pip = each(Place.riding(outer(11)), away_from(outer(11)))
  expect childrens_tip([(:duke, away_from(outer(11))), (:pip, pip)]) == steer
}

test "of two rivals that are due back on marks, the tip names the lower number" {
  maple = away_from(outer(each(2, 11)))
  expect childrens_tip([(:maple, maple)]).starts_with("Look out! Maple will be back")
  expect childrens_tip([(:maple, maple), (:duke, away_from(outer(11)))]) == duke_is_due
}

test "every other tip comes before that of a rival that's due back" {
  duke = (Horse.duke, away_from(outer(11)))
  expect childrens_tip([duke, (:comet, :riding(outer(3)))]).starts_with("Comet is on a mark")
  expect childrens_tip([duke, (:velvet, :riding(outer(3)))])
    == "Look out! Velvet is on the Heart mark."
  expect childrens_tip([duke, (:velvet, :riding(outer(2)))])
    == "Look out! Velvet will be on the Heart mark next round."
}

test "a brake can hold an empty seat on a mark, or keep it from one" {
  (hour, braked) = (each(0, 11), each(Ring.inner, Ring.outer))
  game = quiet_game_with([(:pip, away_from(outer(hour)))]).at_next_turn(:brake(braked))
  is_due = (hour, braked) is (0, :outer) | (11, :inner)
  expect tip(game, :parents)
    == if is_due { "Look out! Pip will be back on the Sun mark next round." } else { steer }
}

// It's this side's turn. One of its horses is home, one is in a rival's lane, and the rest ride.
fn scattered(meadow: Meadow, side: Side, edit rng: Rng) -> Game {
  var stalls = copy all_stalls, places: Places = [:home(:sun); 8]
  rng.shuffle(edit stalls)
  for at in 0..8 { places[at] = :riding(stalls[at]) }
  spot = meadow.lane(stalls[Int(side.other().horses()[rng.below(4)])]).hoofprint(6)
  places[Int(side.horses()[0])] = grazing_at(spot.x, spot.y, rounds_left: 2)
  places[Int(side.horses()[1])] = :home(:sun)
  game = Game.start(meadow, places) else panic("two horses share a place")
  if side == :children { game } else { game.at_next_turn(:brake(Ring.all[rng.below(3)])) }
}

// Plays on to find the warnings that are true, and gives the most urgent of them. The inner ring
// has no marks, so braking it is as good as passing.
fn fair_warnings(game: Game, side: Side) -> List<Text> {
  rivals = side.other().horses()
  var later = game.at_next_turn(:brake(:inner)), warnings = List<Text>()
  if side == :children {
    for rival in rivals {
      some(:through(gate)) = later.preview(rival)?.ending else continue
      warnings.push("Look out! {rival.title} is on the {gate.title} mark.")
    }

    if not warnings.is_empty() { return warnings }
    later = later.at_next_turn(:brake(:inner))
  }

  for rival in rivals {
    gate = gate_from(later.meadow, later.stall(rival) else never) else continue
    if not later.is_open(gate) { continue }
    warnings.push("Look out! {rival.title} will be on the {gate.title} mark next round.")
  }

  warnings
}

test "the tip gives the most urgent warning, and never a false one" (number: MeadowNumber) {
  meadow = deal(number).meadow
  var rng = random.new(number)
  for _ in 0..30 {
    side = Side.all[rng.below(2)]
    game = scattered(meadow, side, edit rng)
    if side.horses().any(horse => game.can_score(horse)) { continue }
    (given, warnings) = (tip(game, side), fair_warnings(game, side))
    if warnings.is_empty() { expect given.starts_with("Steer") } else { expect warnings.has(given) }
  }
}

// Lets the round go by, and gives the warning for the first rival that came back on a mark.
fn warning_by_playing(game: Game, side: Side) -> Text {
  var later = game
  while later.round == game.round { later = later.at_next_turn(:brake(:inner)) }
  for rival in side.other().horses() {
    if game.stall(rival) is none
        and later.stall(rival) is some(seat)
        and gate_from(later.meadow, seat) is some(gate)
        and later.is_open(gate) {
      return "Look out! {rival.title} will be back on the {gate.title} mark next round."
    }
  }

  steer
}

test "a rival never comes back on a mark while the tip says to steer" (number: MeadowNumber) {
  var game = deal(number), rng = random.new(number)
  for _ in 0..80 {
    side = game.mover() else break
    given = tip(game, side)
    if game.allows(:brake(:inner)) and (given == steer or given.contains("will be back")) {
      expect given == warning_by_playing(game, side)
    }

    game = game.at_next_turn(random_move(game, edit rng))
  }
}

fn drawn_score(home: [(Horse, Place)]) -> Text {
  var game = quiet_game_with(home)
  for move in braking_for(17) { game = game.at_next_turn(move) }
  expect game.is_drawn()
  final_score(game)
}

test "a draw's score gives the children's gates first, and a win's gives the winner's" {
  expect drawn_score([(:pip, :home(:sun))]) == "1 gate to 0, in 17 rounds."
  expect drawn_score([(:duke, :home(:sun))]) == "0 gates to 1, in 17 rounds."
  won = game_with([(:duke, :home(:sun)), (:maple, :home(:moon)), (:major, :home(:star))])
  expect final_score(won).starts_with("3 gates to 0, ")
}
