// Games that begin with a head start, as a person sets them up and plays them.
import test_tabs { BrowserTab, css, open_tab, role }
import ./driver {
  described, latest_moves, let_it_play, pick_puzzle, position, result_lines, setup_line,
  shown_round, shown_tip, start_game, status, take_turns,
}

with test_tabs

// The form has to be open.
fn chosen_head_start(tab: BrowserTab) -> List<Text> {
  labels: List<Text> = ["Nobody", "The children", "The parents"]
  labels.filter(label => tab.is_checked(role(:radio, label)))
}

fn open_with_children_ahead(meadow: Int = 1) -> BrowserTab {
  tab = open_tab("/")
  start_game(tab, ["Two players", "The children"], meadow)
  tab
}

fn expect_children_ahead(tab: BrowserTab) {
  expect described(tab, "Toffee") == "On the middle ring at 2 o'clock. Moon in 1"
  expect described(tab, "Comet") == "On the middle ring at 10 o'clock. Sun in 2"

  // These are 8 and 4 o'clock on the inner ring.
  expect position(tab, ".horse-major") == (-91, 53) and position(tab, ".horse-velvet") == (91, 53)
  expect status(tab) == "Your move, children." and shown_round(tab) == 1
  expect latest_moves(tab) == [] and tab.is_disabled("Undo")
  expect setup_line(tab) == "Meadow 1, for two players, with a head start for the children"
}

test "the form opens on \"Nobody\" at a first visit, and Cancel forgets another choice" {
  tab = open_tab("/")
  tab.click("New game")
  expect tab.is_visible("Who gets a head start?") and chosen_head_start(tab) == ["Nobody"]
  for label in ["The parents", "Cancel", "New game"] { tab.click(label) }
  expect chosen_head_start(tab) == ["Nobody"]
}

test "a head start costs no turn, and isn't a move" {
  expect_children_ahead(open_with_children_ahead())
}

test "the children win from a head start, and keep it for this meadow or another" {
  tab = open_with_children_ahead()
  take_turns(tab, ["Dot: Shift outward", "Brake the inner ring", "Toffee: Bolt"])
  expect latest_moves(tab).last() == "Toffee bolted through the Moon gate!"
  take_turns(tab, ["Maple: Shift inward", "Comet: Bolt"])
  expect latest_moves(tab).last() == "Comet bolted through the Sun gate!"
  take_turns(tab, ["Brake the inner ring", "Dot: Bolt"])
  expect latest_moves(tab).last() == "Dot bolted through the Clover gate!"
  expect result_lines(tab) == ["Hooray for the children!", "3 gates to 0, in 4 rounds."]

  offer = each("This one again", "Another meadow")
  tab.click(offer)
  if offer == "This one again" {
    expect_children_ahead(tab)
  } else {
    expect not setup_line(tab).starts_with("Meadow 1,")
    expect setup_line(tab).ends_with(", for two players, with a head start for the children")
  }
}

test "a head start outlasts a reload, a new tab and Undo, until a game is started without it" {
  tab = open_with_children_ahead()
  take_turns(tab, ["Brake the inner ring", "Brake the inner ring"])
  on_its_mark = "On the middle ring at 11 o'clock. Moon now!"
  expect described(tab, "Toffee") == on_its_mark
  tab.reload()
  expect described(tab, "Toffee") == on_its_mark
  expect described(open_tab("/"), "Toffee") == on_its_mark
  take_turns(tab, ["Undo", "Undo"])
  expect_children_ahead(tab)

  tab.click("New game")
  expect chosen_head_start(tab) == ["The children"]
  tab.click("Nobody")
  tab.type("Meadow", "1")
  tab.click("Start")
  expect described(tab, "Toffee") == "On the inner ring at 2 o'clock. No mark"
  expect setup_line(tab) == "Meadow 1, for two players"
}

test "each tab keeps its own head start, and its form opens on that" {
  first = open_with_children_ahead()
  second = open_tab("/")
  start_game(second, ["The parents"])
  first.reload()
  expect_children_ahead(first)
  for tab in [first, second] { tab.click("New game") }
  expect chosen_head_start(first) == ["The children"]
    and chosen_head_start(second) == ["The parents"]
}

test "the page can have the head start, and the tip warns of it" {
  tab = open_tab("/")
  start_game(tab, ["Children", "Sleepy", "The parents"])

  // These are 8 and 4 o'clock on the middle ring.
  expect position(tab, ".horse-major") == (-138, 80) and position(tab, ".horse-velvet") == (138, 80)
  expect described(tab, "Toffee") == "On the inner ring at 2 o'clock. No mark"
  expect described(tab, "Comet") == "On the inner ring at 10 o'clock. No mark"
  expect shown_tip(tab) == "Look out! Velvet is on the Sun mark."
  expect setup_line(tab) == "Meadow 1, against a sleepy page, with a head start for the parents"
}

// Sleepy would rather line up Maple here, since it looks only one round ahead.
test "the page plays from where its head start put its horses" {
  tab = open_tab("/")
  start_game(tab, ["Children", "Lively", "The parents"])
  take_turns(tab, ["Brake the inner ring"])
  expect latest_moves(tab).last() == "Velvet bolted through the Sun gate!"
}

test "a horse that begins on a mark can bolt in round 1, and Hint knows it" {
  tab = open_tab("/")
  start_game(tab, ["Parents", "Sleepy", "The parents"])
  let_it_play(tab)
  expect latest_moves(tab).size == 1 and tab.is_disabled("Undo")
  expect described(tab, "Velvet") == "On the middle ring at 4 o'clock. Sun now!"
  expect shown_round(tab) == 1
  tab.click("Hint")
  expect status(tab) == "Try letting Velvet bolt."
  take_turns(tab, ["Bolt"])
  expect latest_moves(tab).has("Velvet bolted through the Sun gate!")
}

test "a head start goes by the meadow's own o'clocks" {
  tab = open_with_children_ahead(meadow: 6)
  expect described(tab, "Toffee") == "On the middle ring at 4 o'clock. No mark"
  expect described(tab, "Comet") == "On the middle ring at 11 o'clock. Heart in 1"
}

test "a game starts on a meadow where one horse has no room to move out" {
  tab = open_with_children_ahead(meadow: 2)
  expect described(tab, "Toffee").starts_with("On the middle ring at 3 o'clock.")
  expect described(tab, "Dot").starts_with("On the middle ring at 5 o'clock.")
  expect described(tab, "Comet") == "On the inner ring at 5 o'clock. No mark"
}

test "a puzzle has no head start, and the game that waits keeps its own" {
  tab = open_with_children_ahead()
  pick_puzzle(tab, 3)
  if each(false, true) { tab.reload() }
  expect described(tab, "Toffee") == "On the inner ring at 4 o'clock. No mark"
  expect setup_line(tab) == "Puzzle 3, on meadow 1"
  tab.click("New game")
  expect chosen_head_start(tab) == ["The children"]
  for label in ["Cancel", "Back to my game"] { tab.click(label) }
  expect_children_ahead(tab)
}
