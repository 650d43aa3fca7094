import test_tabs { css, open_tab, wait }
import ./driver {
  latest_moves, let_it_play, open_for_two, position, start_game, status, take_turns, whole_game,
}
import ./planner { Skill }

with test_tabs

test "the page answers a move, and its horses can't be touched meanwhile" {
  tab = open_tab("/")
  tab.double_click("Brake the inner ring")
  wait(700ms)
  expect status(tab) == "The parents take their turn…" and tab.count(css(".choosable")) == 0
  expect tab.is_disabled("Brake the outer ring") and latest_moves(tab).size == 1
  let_it_play(tab)
  expect status(tab) == "Your move, children." and tab.texts(css(".round b")) == ["2"]
}

test "the page opens as the children, and beats parents who only brake" {
  tab = open_tab("/")
  start_game(tab, ["Parents", "Lively"], meadow: 42)
  expect tab.is_visible("Meadow 42, against a lively page")
  let_it_play(tab)
  expect latest_moves(tab).size == 1
    and tab.texts(css(".mount b")) == ["Duke", "Maple", "Major", "Velvet"]
  for round in 0..12 {
    if status(tab) != "Your move, parents." { break }
    take_turns(tab, [if round % 2 == 0 { "Brake the inner ring" } else { "Brake the middle ring" }])
  }

  expect status(tab) == "The children win!"
}

test "a new game in the middle of a gallop leaves nothing of the old one" {
  tab = open_tab("/")
  tab.click("Dot")
  tab.click("Bolt")
  wait(500ms)
  start_game(tab, [])
  let_it_play(tab)
  expect position(tab, ".horse-dot") == (160, 0) and latest_moves(tab) == []
  expect tab.count(css(".choosable")) == 4
}

test "a meadow that doesn't exist can't be started, and Cancel keeps the game" {
  tab = open_tab("/")
  take_turns(tab, ["Brake the inner ring"])
  tab.click("New game")
  tab.type("Meadow", each("", "0", "10000", "oats"))
  expect tab.is_disabled("Start")
  tab.click("Cancel")
  expect latest_moves(tab).size == 2 and tab.is_visible("Meadow 1, against a sleepy page")
}

test "Undo goes back to the person's turn, whatever is moving at the time" {
  tab = open_tab("/")
  expect tab.is_disabled("Undo")
  tab.click("Dot")
  tab.click("Bolt")
  wait(each(500ms, 1500ms, 2s, 3s, 6s))
  tab.click("Undo")
  let_it_play(tab)
  expect (position(tab, ".horse-dot"), position(tab, ".horse-maple")) == ((160, 0), (-160, 0))
  expect status(tab) == "Your move, children."
    and latest_moves(tab) == []
    and tab.is_disabled("Undo")
}

test "a hint points out a move without making it, and a win can be undone" {
  tab = open_for_two()
  take_turns(tab, whole_game[..10])
  tab.click("Hint")
  expect status(tab) == "Try letting Dot bolt." and tab.texts(css(".hinted b")) == ["Bolt"]
  take_turns(tab, ["Bolt"])
  expect status(tab) == "The children win!"
  tab.click("Undo")
  expect status(tab) == "Your move, children." and tab.count(css(".gate-heart.open")) == 1
}

test "a reload in the middle of a gallop keeps the move, and the page still answers it" {
  tab = open_tab("/")
  tab.click("Dot")
  tab.click("Bolt")
  wait(300ms)
  tab.reload()
  let_it_play(tab)
  expect position(tab, ".horse-dot") == (160, -280) and tab.texts(css(".round b")) == ["2"]
  tab.click("Undo")
  tab.reload()
  expect latest_moves(tab) == []
}

test "two tabs keep their own games, and a reload brings back the later one" {
  (first, second) = (open_tab("/"), open_tab("/"))
  first.click("Brake the inner ring")
  start_game(second, ["Two players"], meadow: 7)
  let_it_play(first)
  expect latest_moves(first).size == 2 and latest_moves(second) == []
  take_turns(second, ["Brake the outer ring"])
  first.reload()
  expect first.is_visible("Meadow 7, for two players")
  expect latest_moves(first) == ["The children braked the outer ring."]
}

test "a damaged save gives a fresh game" {
  tab = open_tab("/")
  tab.store(:local, "game", each("neigh", `{"setup":{"meadow":0},"moves":[]}`))
  tab.reload()
  expect tab.is_visible("Meadow 1, against a sleepy page") and status(tab) == "Your move, children."
}

test "the page plays with the skill that was chosen" {
  set_time_limit(120s)
  tab = open_tab("/")
  var openings = Set<Move>()
  for skill in Skill.all {
    opening = choose_move(deal(42), skill) else never
    openings.add(opening)
    start_game(tab, ["Parents", skill.title], meadow: 42)
    let_it_play(tab)
    expect latest_moves(tab) == [words.report(deal(42), opening)]
  }

  expect openings.size > 1
}
