import test_tabs { BrowserTab, css, wait }
import ./driver {
  latest_moves, let_it_play, open_puzzle, result_lines, shown_tip, status, take_turns,
}

with test_tabs

fn shown_goal(tab: BrowserTab) -> List<Text> { tab.texts(css(".goal > *")) }

test "puzzle 3 shows its goal and counts down the moves, until it's solved" {
  tab = open_puzzle(3)
  expect tab.texts(css("h1, .setup")) == ["3. Two chances", "Puzzle 3, on meadow 1"]
  expect shown_goal(tab) == ["Get a horse home in 2 moves.", "2 moves left"]
  expect status(tab) == "Your move, children." and tab.is_disabled("Undo")
  take_turns(tab, ["Toffee: Shift outward"])
  expect shown_goal(tab) == ["Get a horse home in 2 moves.", "1 move left"]
  take_turns(tab, ["Comet: Bolt"])
  expect shown_goal(tab) == ["Get a horse home in 2 moves.", "0 moves left"]
  expect result_lines(tab) == ["Solved!", puzzle_at(3).lesson]
  expect latest_moves(tab).last() == "Comet bolted through the Sun gate!"
  tab.click("Next puzzle")
  expect tab.is_visible("4. A hot brake") and result_lines(tab) == []
}

test "the page spoils a wrong move, Hint says so, and Undo goes back as far as the start" {
  tab = open_puzzle(3)
  start = tab.screen()
  take_turns(tab, ["Brake the inner ring", "Hint"])
  expect status(tab) == "It can't be done from here. Try Undo."
  take_turns(tab, ["Comet: Bolt"])
  expect result_lines(tab) == ["Not this time."] and status(tab) == "Not this time."
  expect latest_moves(tab)
    == ["The parents braked the middle ring.", "Comet bolted, and stopped to graze."]
  take_turns(tab, ["Undo", "Undo"])
  tab.press("u")
  expect tab.is_disabled("Undo") and tab.screen() == start
}

test "puzzle 7 is solved once the page has answered, and nobody moves after that" {
  tab = open_puzzle(7)
  expect shown_goal(tab) == ["Keep the children out for 1 move.", "1 move left"]
  tab.click("Brake the middle ring")
  wait(1900ms)
  expect status(tab) == "The children take their turn…" and result_lines(tab) == []
  let_it_play(tab)
  expect status(tab) == "Solved!" and tab.texts(css(".round b")) == ["3"]
  expect tab.texts(css("[role=log] .side-parents")) == ["The parents braked the middle ring."]
  expect tab.count(css(".choosable, .moving, .tile:not([disabled])")) == 0
    and tab.is_disabled("Hint")
  shown = tab.screen()
  for key in ["1", "b", "a", "h"] { tab.press(key) }
  expect tab.screen() == shown
}

test "puzzle 7 fails when a rival goes through, though the person has scored" {
  tab = open_puzzle(7)
  take_turns(tab, ["Maple: Bolt"])
  expect latest_moves(tab)
    == ["Maple bolted through the Star gate!", "Comet bolted through the Sun gate!"]
  expect result_lines(tab) == ["Not this time."] and tab.is_visible("Next puzzle")
  tab.click("Try again")
  expect status(tab) == "Your move, parents." and latest_moves(tab) == []
}

test "puzzle 8 has no tip, and its hint is the block" {
  tab = open_puzzle(8)
  expect shown_goal(tab)[0] == "Keep the parents out for 1 move."
  expect shown_tip(tab) == "Pick a horse to see what it can do."
  tab.click("Hint")
  expect status(tab) == "Try letting Toffee bolt."
  take_turns(tab, ["Bolt"])
  expect status(tab) == "Solved!"
}

test "in puzzle 16, even a sleepy page finds the one answer that spoils it" {
  tab = open_puzzle(16)
  expect shown_goal(tab)[0] == "Win in 3 moves." and status(tab) == "Your move, parents."
  take_turns(tab, ["Duke: Shift inward"])
  expect latest_moves(tab).last() == "The children braked the middle ring."
}

test "following Hint solves every puzzle, and the page holds out to the last move" {
  set_time_limit(120s)
  number = each(1..=18)
  tab = open_puzzle(number)
  for _ in 0..puzzle_at(number).moves {
    tab.click("Hint")
    tab.click(css(".hinted"))
    let_it_play(tab)
  }

  expect result_lines(tab) == ["Solved!", puzzle_at(number).lesson]
  expect tab.is_visible("Try again") and tab.is_visible("Next puzzle") == (number < 18)
}
