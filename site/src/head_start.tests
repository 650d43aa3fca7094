import test_tabs { BrowserTab, open_tab }
import ./deal { deal, meadow_count }
import ./driver {
  chosen_head_start, described, latest_moves, let_it_play, pick_puzzle, position, result_lines,
  setup_line, shown_round, shown_tip, start_game, status, take_turns,
}
import ./herd { Horse }
import ./samples { inner, middle }

test "horses 3 and 4 begin on the middle ring, each at its usual o'clock" {
  children = with_head_start(deal(1), :children)
  expect children.stall(:toffee) == middle(2) and children.stall(:comet) == middle(10)
  expect children.stall(:major) == inner(8) and children.stall(:velvet) == inner(4)

  parents = with_head_start(deal(1), :parents)
  expect parents.stall(:toffee) == inner(2) and parents.stall(:comet) == inner(10)
  expect parents.stall(:major) == middle(8) and parents.stall(:velvet) == middle(4)
}

test "a horse stays on the inner ring if a friend has its middle stall" {
  game = with_head_start(deal(2), :children)
  expect game.stall(:dot) == middle(5) and game.stall(:comet) == inner(5)
  expect game.stall(:toffee) == middle(3)
}

test "a horse stays on the inner ring if a rival has its middle stall" {
  game = with_head_start(deal(20), :parents)
  expect game.stall(:dot) == middle(2) and game.stall(:major) == inner(2)
  expect game.stall(:velvet) == middle(6)
}

// Each meadow is compared with the rule as a player would put it, by numbers and o'clocks.
test "on every meadow, a head start moves out horses 3 and 4, unless one has a horse 2 beside it" {
  set_time_limit(120s)
  var halved = [0, 0]
  for number in 1..=meadow_count {
    dealt = deal(number)
    for side in Side.all {
      game = with_head_start(dealt, side)
      expect game.meadow == dealt.meadow and game.mover() == :children and game.round == 1
      var moved = 0
      for horse in Horse.all {
        usual = dealt.stall(horse) else panic("{horse.title} isn't riding")
        ahead = middle(usual.hour)
        is_taken = dealt.stall(:dot) == ahead or dealt.stall(:maple) == ahead
        moves_out = horse.side == side and horse.number >= 3 and not is_taken
        expect game.stall(horse) == if moves_out { ahead } else { usual }
        expect (usual.ring == :inner) == (horse.number >= 3)
        moved += Int(moves_out)
      }

      expect moved >= 1
      halved[Int(side)] += Int(moved == 1)
    }
  }

  expect halved == [3340, 3340]
}

// The rest are about games with a head start, as a person sets them up and plays them.

fn open_with_children_ahead(meadow: Int = 1) -> BrowserTab {
  tab = open_tab("/")
  start_game(tab, ["Two players", "The children"], meadow)
  tab
}

fn expect_children_ahead(tab: BrowserTab) {
  expect described(tab, "Toffee") == "On the middle ring at 2 o'clock. Moon in 1"
  expect described(tab, "Comet") == "On the middle ring at 10 o'clock. Sun in 2"

  // These are 8 and 4 o'clock on the inner ring.
  expect position(tab, ".horse-major") == (-91, 53) and position(tab, ".horse-velvet") == (91, 53)
  expect status(tab) == "Your move, children." and shown_round(tab) == 1
  expect latest_moves(tab) == [] and tab.is_disabled("Undo")
  expect setup_line(tab) == "Meadow 1, for two players, with a head start for the children"
}

test "a head start costs no turn, and isn't a move" with test_tabs {
  expect_children_ahead(open_with_children_ahead())
}

test "the children win from a head start, and keep it for this meadow or another" with test_tabs {
  tab = open_with_children_ahead()
  take_turns(tab, ["Dot: Shift outward", "Brake the inner ring", "Toffee: Bolt"])
  expect latest_moves(tab).last() == "Toffee bolted through the Moon gate!"
  take_turns(tab, ["Maple: Shift inward", "Comet: Bolt"])
  expect latest_moves(tab).last() == "Comet bolted through the Sun gate!"
  take_turns(tab, ["Brake the inner ring", "Dot: Bolt"])
  expect latest_moves(tab).last() == "Dot bolted through the Clover gate!"
  expect result_lines(tab) == ["Hooray for the children!", "3 gates to 0, in 4 rounds."]

  offer = each("This one again", "Another meadow")
  tab.click(offer)
  if offer == "This one again" {
    expect_children_ahead(tab)
  } else {
    expect not setup_line(tab).starts_with("Meadow 1,")
    expect setup_line(tab).ends_with(", for two players, with a head start for the children")
  }
}

test "a head start outlasts a reload, a new tab and Undo, until a game is started without it"
    with test_tabs {
  tab = open_with_children_ahead()
  take_turns(tab, ["Brake the inner ring", "Brake the inner ring"])
  on_its_mark = "On the middle ring at 11 o'clock. Moon now!"
  expect described(tab, "Toffee") == on_its_mark
  tab.reload()
  expect described(tab, "Toffee") == on_its_mark
  expect described(open_tab("/"), "Toffee") == on_its_mark
  take_turns(tab, ["Undo", "Undo"])
  expect_children_ahead(tab)

  tab.click("New game")
  expect chosen_head_start(tab) == ["The children"]
  tab.click("Nobody")
  tab.type("Meadow", "1")
  tab.click("Start")
  expect described(tab, "Toffee") == "On the inner ring at 2 o'clock. No mark"
  expect setup_line(tab) == "Meadow 1, for two players"
}

test "each tab keeps its own head start, and its form opens on that" with test_tabs {
  first = open_with_children_ahead()
  second = open_tab("/")
  start_game(second, ["The parents"])
  first.reload()
  expect_children_ahead(first)
  for tab in [first, second] { tab.click("New game") }
  expect chosen_head_start(first) == ["The children"]
    and chosen_head_start(second) == ["The parents"]
}

test "the page can have the head start, and the tip warns of it" with test_tabs {
  tab = open_tab("/")
  start_game(tab, ["Children", "Sleepy", "The parents"])

  // These are 8 and 4 o'clock on the middle ring.
  expect position(tab, ".horse-major") == (-138, 80) and position(tab, ".horse-velvet") == (138, 80)
  expect described(tab, "Toffee") == "On the inner ring at 2 o'clock. No mark"
  expect described(tab, "Comet") == "On the inner ring at 10 o'clock. No mark"
  expect shown_tip(tab) == "Look out! Velvet is on the Sun mark."
  expect setup_line(tab) == "Meadow 1, against a sleepy page, with a head start for the parents"
}

// Sleepy would rather line up Maple here, since it looks only one round ahead.
test "the page plays from where its head start put its horses" with test_tabs {
  tab = open_tab("/")
  start_game(tab, ["Children", "Lively", "The parents"])
  take_turns(tab, ["Brake the inner ring"])
  expect latest_moves(tab).last() == "Velvet bolted through the Sun gate!"
}

test "a horse that begins on a mark can bolt in round 1, and Hint knows it" with test_tabs {
  tab = open_tab("/")
  start_game(tab, ["Parents", "Sleepy", "The parents"])
  let_it_play(tab)
  expect latest_moves(tab).size == 1 and tab.is_disabled("Undo")
  expect described(tab, "Velvet") == "On the middle ring at 4 o'clock. Sun now!"
  expect shown_round(tab) == 1
  tab.click("Hint")
  expect status(tab) == "Try letting Velvet bolt."
  take_turns(tab, ["Bolt"])
  expect latest_moves(tab).has("Velvet bolted through the Sun gate!")
}

test "a head start goes by the meadow's own o'clocks" with test_tabs {
  tab = open_with_children_ahead(meadow: 6)
  expect described(tab, "Toffee") == "On the middle ring at 4 o'clock. No mark"
  expect described(tab, "Comet") == "On the middle ring at 11 o'clock. Heart in 1"
}

test "a game starts on a meadow where one horse has no room to move out" with test_tabs {
  tab = open_with_children_ahead(meadow: 2)
  expect described(tab, "Toffee").starts_with("On the middle ring at 3 o'clock.")
  expect described(tab, "Dot").starts_with("On the middle ring at 5 o'clock.")
  expect described(tab, "Comet") == "On the inner ring at 5 o'clock. No mark"
}

test "a puzzle has no head start, and the game that waits keeps its own" with test_tabs {
  tab = open_with_children_ahead()
  pick_puzzle(tab, 3)
  if each(false, true) { tab.reload() }
  expect described(tab, "Toffee") == "On the inner ring at 4 o'clock. No mark"
  expect setup_line(tab) == "Puzzle 3, on meadow 1"
  tab.click("New game")
  expect chosen_head_start(tab) == ["The children"]
  for label in ["Cancel", "Back to my game"] { tab.click(label) }
  expect_children_ahead(tab)
}
