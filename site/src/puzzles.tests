import json
import random
import test_tabs { BrowserTab, css, open_blank_tab, open_tab, wait }
import ./attempt { Attempt }
import ./driver {
  latest_moves, let_it_play, open_after, open_puzzle, pick_puzzle, plant_save, result_lines,
  seen_twice, shown_round, shown_tip, solve_puzzle_3, start_game, status, take_turns,
}
import ./samples { braking_for }

with test_tabs

fn shown_goal(tab: BrowserTab) -> List<Text> { tab.texts(css(".goal > *")) }

test "puzzle 3 shows its goal and counts down the moves, until it's solved" {
  tab = open_puzzle(3)
  expect tab.texts(css("h1, .setup")) == ["3. Two chances", "Puzzle 3, on meadow 1"]
  expect shown_goal(tab) == ["Get a horse home in 2 moves.", "2 moves left"]
  expect status(tab) == "Your move, children." and tab.is_disabled("Undo")
  take_turns(tab, ["Toffee: Shift outward"])
  expect shown_goal(tab) == ["Get a horse home in 2 moves.", "1 move left"]
  take_turns(tab, ["Comet: Bolt"])
  expect shown_goal(tab) == ["Get a horse home in 2 moves.", "0 moves left"]
  expect result_lines(tab) == ["Solved!", puzzle_at(3).lesson]
  expect latest_moves(tab).last() == "Comet bolted through the Sun gate!"
  tab.click("Next puzzle")
  expect tab.is_visible("4. A hot brake") and result_lines(tab) == []
}

test "the page spoils a wrong move, Hint says so, and Undo goes back as far as the start" {
  tab = open_puzzle(3)
  start = tab.screen()
  take_turns(tab, ["Brake the inner ring", "Hint"])
  expect status(tab) == "It can't be done from here. Try Undo."
  take_turns(tab, ["Comet: Bolt"])
  expect result_lines(tab) == ["Not this time."] and status(tab) == "Not this time."
  expect latest_moves(tab)
    == ["The parents braked the middle ring.", "Comet bolted, and stopped to graze."]
  take_turns(tab, ["Undo", "Undo"])
  tab.press("u")
  expect tab.is_disabled("Undo") and tab.screen() == start
}

test "puzzle 7 is solved once the page has answered, and nobody moves after that" {
  tab = open_puzzle(7)
  expect shown_goal(tab) == ["Keep the children out for 1 move.", "1 move left"]
  tab.click("Brake the middle ring")
  wait(1900ms)
  expect status(tab) == "The children take their turn…" and result_lines(tab) == []
  let_it_play(tab)
  expect status(tab) == "Solved!" and shown_round(tab) == 3
  expect tab.texts(css("[role=log] .side-parents")) == ["The parents braked the middle ring."]
  expect tab.count(css(".choosable, .moving, .tile:not([disabled])")) == 0
    and tab.is_disabled("Hint")
  shown = tab.screen()
  for key in ["1", "b", "a", "h"] { tab.press(key) }
  expect tab.screen() == shown
}

test "puzzle 7 fails when a rival goes through, though the person has scored" {
  tab = open_puzzle(7)
  take_turns(tab, ["Maple: Bolt"])
  expect latest_moves(tab)
    == ["Maple bolted through the Star gate!", "Comet bolted through the Sun gate!"]
  expect result_lines(tab) == ["Not this time."] and tab.is_visible("Next puzzle")
  tab.click("Try again")
  expect status(tab) == "Your move, parents." and latest_moves(tab) == []
}

test "puzzle 8 has no tip, and its hint is the block" {
  tab = open_puzzle(8)
  expect shown_goal(tab)[0] == "Keep the parents out for 1 move."
  expect shown_tip(tab) == "Pick a horse to see what it can do."
  tab.click("Hint")
  expect status(tab) == "Try letting Toffee bolt."
  take_turns(tab, ["Bolt"])
  expect status(tab) == "Solved!"
}

test "in puzzle 16, even a sleepy page finds the one answer that spoils it" {
  tab = open_puzzle(16)
  expect shown_goal(tab)[0] == "Win in 3 moves." and status(tab) == "Your move, parents."
  take_turns(tab, ["Duke: Shift inward"])
  expect latest_moves(tab).last() == "The children braked the middle ring."
}

test "following Hint solves every puzzle, and the page holds out to the last move" {
  set_time_limit(120s)
  number = each(1..=18)
  tab = open_puzzle(number)
  for _ in 0..puzzle_at(number).move_limit {
    tab.click("Hint")
    tab.click(css(".hinted"))
    let_it_play(tab)
  }

  expect result_lines(tab) == ["Solved!", puzzle_at(number).lesson]
  expect tab.is_visible("Try again") and tab.is_visible("Next puzzle") == (number < 18)
}

test "the game waits, with its Undo and its count toward a draw, and a new tab opens on it" {
  set_time_limit(120s)
  tab = open_after(braking_for(25))
  game = tab.screen()
  pick_puzzle(tab, 3)
  expect not tab.is_visible(seen_twice)
  solve_puzzle_3(tab)
  pick_puzzle(tab, 7)
  tab.reload()
  expect tab.is_visible("7. Hold your horses") and open_tab("/").screen() == game
  tab.click("Back to my game")
  expect shown_round(tab) == 26 and tab.is_visible(seen_twice)
  tab.reload()
  expect tab.screen() == game
  tab.click("Undo")
  expect shown_round(tab) == 25 and status(tab) == "Your move, parents."
}

test "an answer that's due in the game doesn't land in a puzzle, and comes once afterward" {
  set_time_limit(120s)
  tab = open_puzzle(3)
  start = tab.screen()
  tab.click("Back to my game")
  tab.set_frame_rate(5)
  for label in ["Dot", "Bolt"] { tab.click(label) }
  wait(each(0ms, 600ms, 1600ms))
  expect latest_moves(tab).size == 1
  pick_puzzle(tab, 3)
  if each(false, true) { tab.reload() }
  let_it_play(tab)
  expect tab.screen() == start
  tab.click("Back to my game")
  expect latest_moves(tab) == ["Dot bolted, and stopped at the fence."]
  let_it_play(tab)
  expect latest_moves(tab).size == 2 and latest_moves(tab)[0].starts_with("Dot bolted")
  expect status(tab) == "Your move, children." and shown_round(tab) == 2
}

test "a new game leaves the puzzle, and starts from the game's own choices" {
  tab = open_tab("/")
  start_game(tab, ["Children", "Lively"])
  pick_puzzle(tab, 7)
  tab.click("Brake the middle ring")
  start_game(tab, [], meadow: 7)
  let_it_play(tab)
  tab.reload()
  expect tab.is_visible("Meadow 7, against a lively page") and not tab.is_visible("Back to my game")
  expect status(tab) == "Your move, children." and latest_moves(tab) == []
}

test "a reload keeps a puzzle's move, and the page still answers it" {
  tab = open_puzzle(3)
  tab.click("Brake the inner ring")
  tab.reload()
  let_it_play(tab)
  expect latest_moves(tab)
    == ["The children braked the inner ring.", "The parents braked the middle ring."]
}

test "a damaged try gives the game, and one with a move that isn't allowed is cut there" {
  tab = open_blank_tab()
  plant_save(tab, :session, "puzzle", each("neigh", `{"puzzle":19,"moves":[],"had_help":false}`))
  expect tab.is_visible("Meadow 1, against a sleepy page")
  plant_save(tab, :session, "puzzle", json.encode(Attempt { ..Attempt(3), moves: [:bolt(:duke)] }))
  expect tab.is_visible("3. Two chances") and tab.is_disabled("Undo")
}

test "nothing that's done in puzzles changes this tab's saved game, or which game is the latest" {
  set_time_limit(120s)
  var rng = random.new(each(1..=3))
  tab = open_after(braking_for(2))
  game = tab.screen()
  start_game(open_tab("/"), [], meadow: 7)
  saves = (tab.stored(:session, "game"), tab.stored(:local, "game"))
  tab.set_frame_rate(5)
  pick_puzzle(tab, 16)
  keys = ["1 b", "2 o", "3 i", "4 o", "a", "s", "d", "h", "u"]
  for _ in 0..30 {
    match rng.below(8) {
      0 => pick_puzzle(tab, rng.below(18) + 1)
      1 => tab.reload()
      else => for key in keys[rng.below(keys.size)].split(' ') { tab.press(key) }
    }

    wait(500ms * rng.below(9))
    expect (tab.stored(:session, "game"), tab.stored(:local, "game")) == saves
  }

  take_turns(tab, ["Back to my game"])
  expect tab.screen() == game
    and (tab.stored(:session, "game"), tab.stored(:local, "game")) == saves
}

test "Hint picks its horse and marks its button until Escape, and the star is then silver" {
  tab = open_puzzle(3)
  tab.click("Hint")
  expect status(tab) == "Try shifting Toffee outward."
  expect tab.texts(css(".mount[aria-pressed=true] b")) == ["Toffee"]
  expect tab.attribute(css(".hinted"), "aria-label") == "Shift outward"
  tab.press("escape")
  expect status(tab) == "Your move, children." and tab.count(css(".hinted")) == 0
  take_turns(tab, ["Toffee: Shift outward"])
  expect latest_moves(tab).last() == "Duke shifted inward."
  take_turns(tab, ["Comet: Bolt"])
  expect result_lines(tab)[0] == "Solved!" and tab.texts(css(".finale .star")) == ["Silver star"]
  expect tab.count(css(".confetti")) == 0

  pick_puzzle(tab, 7)
  tab.click("Hint")
  expect status(tab) == "Try braking the middle ring."
}

fn current_in_book(tab: BrowserTab) -> List<Text> {
  tab.click("Puzzles")
  titles = tab.texts(css(".entry[aria-current=true] b"))
  tab.click("Close")
  titles
}

test "the book marks the puzzle that's on the board, and a result's focus is on what to do next" {
  tab = open_puzzle(7)
  expect current_in_book(tab) == ["7. Hold your horses"]
  take_turns(tab, ["Brake the middle ring"])
  expect tab.is_focused("Next puzzle")
  take_turns(tab, ["Try again", "Brake the inner ring"])
  expect tab.is_focused("Try again")
  tab.click("Back to my game")
  expect current_in_book(tab) == []
}

test "on a wide screen, a result covers the moves, but not the board, the score or the latest moves" {
  tab = open_puzzle(7)
  tab.resize(1280, 800)
  take_turns(tab, ["Brake the middle ring"])
  covered = tab.bounding_box(css(".finale"))
  expect tab.bounding_box(css(".moves")).overlaps(covered)
  for kept in [".stage", ".scores", ".latest"] {
    expect not tab.bounding_box(css(kept)).overlaps(covered)
  }
}
