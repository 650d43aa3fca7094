// Whose turn it is, and what the page does with its own.
import random
import test_tabs { css, open_tab, wait }
import ./driver {
  Reaction, click_move, expect_to_show, latest_moves, let_it_play, open_for_two, position,
  shown_round, start_game, status, take_turns, whole_game,
}
import ./deal { deal }
import ./planner { Skill, choose_move }
import ./samples { random_move }
import ./words

with test_tabs

test "the page answers a move, and its horses can't be touched meanwhile" {
  tab = open_tab("/")
  tab.double_click("Brake the inner ring")
  wait(700ms)
  expect status(tab) == "The parents take their turn…" and tab.count(css(".choosable")) == 0
  expect tab.is_disabled("Brake the outer ring") and latest_moves(tab).size == 1
  let_it_play(tab)
  expect status(tab) == "Your move, children." and shown_round(tab) == 2
}

test "the page opens as the children, and beats parents who only brake" {
  tab = open_tab("/")
  start_game(tab, ["Parents", "Lively"], meadow: 42)
  expect tab.is_visible("Meadow 42, against a lively page")
  let_it_play(tab)
  expect latest_moves(tab).size == 1
    and tab.texts(css(".mount b")) == ["Duke", "Maple", "Major", "Velvet"]
  for round in 0..12 {
    if status(tab) != "Your move, parents." { break }
    take_turns(tab, [if round % 2 == 0 { "Brake the inner ring" } else { "Brake the middle ring" }])
  }

  expect status(tab) == "The children win!"
}

test "a new game in the middle of a gallop leaves nothing of the old one" {
  tab = open_tab("/")
  tab.click("Dot")
  tab.click("Bolt")
  wait(500ms)
  start_game(tab, [])
  let_it_play(tab)
  expect position(tab, ".horse-dot") == (160, 0) and latest_moves(tab) == []
  expect tab.count(css(".choosable")) == 4
}

test "Undo goes back to the person's turn, whatever is moving at the time" {
  tab = open_tab("/")
  expect tab.is_disabled("Undo")
  tab.click("Dot")
  tab.click("Bolt")
  wait(each(500ms, 1500ms, 2s, 3s, 6s))
  tab.click("Undo")
  let_it_play(tab)
  expect (position(tab, ".horse-dot"), position(tab, ".horse-maple")) == ((160, 0), (-160, 0))
  expect status(tab) == "Your move, children."
    and latest_moves(tab) == []
    and tab.is_disabled("Undo")
}

test "a hint points out a move without making it, and a win can be undone" {
  tab = open_for_two()
  take_turns(tab, whole_game[..10])
  tab.click("Hint")
  expect status(tab) == "Try letting Dot bolt." and tab.texts(css(".hinted b")) == ["Bolt"]
  take_turns(tab, ["Bolt"])
  expect status(tab) == "The children win!"
  tab.click("Undo")
  expect status(tab) == "Your move, children." and tab.count(css(".gate-heart.open")) == 1
}

test "the page plays with the skill that was chosen" {
  set_time_limit(120s)
  tab = open_tab("/")
  var openings = Set<Move>()
  for skill in Skill.all {
    opening = choose_move(deal(42), skill) else never
    openings.add(opening)
    start_game(tab, ["Parents", skill.title], meadow: 42)
    let_it_play(tab)
    expect latest_moves(tab) == [words.report(deal(42), opening)]
  }

  expect openings.size > 1
}

test "the live game, Undo and a reload all give the position that the rules do" {
  set_time_limit(120s)
  meadow = each(2, 1366, 9999)
  var rng = random.new(meadow)
  tab = open_tab("/")
  start_game(tab, ["Two players"], meadow)
  tab.set_frame_rate(5)
  var expected = deal(meadow)
  for _ in 0..20 {
    move = random_move(expected, edit rng)
    click_move(tab, move)
    wait(100ms * rng.below(27))
    reaction = Reaction.all[rng.below(3)]
    if reaction == :reload { tab.reload() }
    if reaction == :undo { tab.click("Undo") } else { expected = expected.at_next_turn(move) }
    let_it_play(tab)
    expect_to_show(tab, expected)
  }
}

test "the rings don't turn after the parents' winning move, live or on a reload" {
  set_time_limit(120s)
  tab = open_tab("/")
  for round in 0..20 {
    if status(tab) != "Your move, children." { break }
    take_turns(tab, [if round % 2 == 0 { "Brake the inner ring" } else { "Brake the middle ring" }])
    has_won = status(tab) == "The parents win!"
    expect shown_round(tab) == if has_won { round + 1 } else { round + 2 }
  }

  expect status(tab) == "The parents win!"
  shown = tab.screen()
  tab.reload()
  expect tab.screen() == shown
}

test "the parents aren't told to move while the children's brake is still being shown" {
  tab = open_for_two()
  tab.click("Brake the inner ring")
  wait(200ms)
  expect tab.is_disabled("Duke") and status(tab) != "Your move, parents."
  wait(1s)
  expect tab.is_enabled("Duke") and status(tab) == "Your move, parents."
}

test "the page says \"Your move\" just when it would take one" {
  set_time_limit(120s)
  tab = open_tab("/")
  if each(false, true) { tab.set_reduced_motion(true) }
  start_game(tab, [each("Two players", "Children")])
  tab.set_frame_rate(5)
  for turn in ["3 o", "2 b", "a"] {
    for key in turn.split(' ') { tab.press(key) }
    expect tab.count(css(".choosable")) == 0
    for _ in 0..15 {
      can_move = tab.count(css(".choosable")) > 0
      expect status(tab).starts_with("Your move") == can_move
      if can_move { break }
      wait(400ms)
    }
  }
}
