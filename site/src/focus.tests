// Where the keyboard's place is from one turn to the next.
import random
import test_tabs { BrowserTab, becomes_true, css, open_tab, wait }
import ./driver {
  latest_moves, let_it_play, open_after, open_for_two, pick_puzzle, result_lines, shown_round,
  status, take_turns, whole_game,
}
import ./herd { Side }
import ./record { Setup }

with test_tabs

fn is_on_a_turns_button(tab: BrowserTab) -> Bool { tab.count(css(".tile:enabled:focus")) == 1 }

test "after a move with Enter, the next turn begins on its buttons, and a held key makes no move" {
  tab = open_for_two()
  tab.focus("Brake the inner ring")
  tab.key_down("enter")
  for _ in 0..10 {
    wait(200ms)
    tab.key_repeat("enter")
  }

  expect status(tab) == "Your move, parents." and is_on_a_turns_button(tab)
  expect latest_moves(tab) == ["The children braked the inner ring."]
  expect shown_round(tab) == 1 and tab.count(css(".moves button")) == 0
}

test "whatever move is made with Enter, the focus is on a button that can be pressed next" {
  set_time_limit(120s)
  players = each("two", "children", "parents", "puzzle")
  page_side = Side.from_name(players)?.other()
  tab = open_after([], Setup { page_side })
  if players == "puzzle" { pick_puzzle(tab, 6) }
  let_it_play(tab)
  var rng = random.new(1)
  for _ in 0..12 {
    horses = tab.texts(css(".mount:enabled b"))
    if not horses.is_empty() { tab.press_in(horses[rng.below(horses.size)], "enter") }
    moves = [
      "Shift inward",
      "Shift outward",
      "Bolt",
      "Brake the inner ring",
      "Brake the middle ring",
      "Brake the outer ring",
    ].filter(label => tab.is_visible(label) and tab.is_enabled(label))
    tab.press_in(moves[rng.below(moves.size)], "enter")
    expect becomes_true(10s, () => status(tab).starts_with("Your move") or result_lines(tab) != [])
    if result_lines(tab) != [] {
      expect tab.count(css(".finale button:focus")) == 1
      break
    }

    expect is_on_a_turns_button(tab)
  }
}

test "with no horse left to pick, the focus goes to a brake that isn't cooling" {
  tab = open_for_two()
  take_turns(tab, whole_game[..10] + ["Comet: Bolt", "Brake the middle ring", "Dot: Bolt"])
  tab.press_in("Brake the inner ring", "enter")
  let_it_play(tab)
  expect tab.count(css(".mount:enabled")) == 0 and tab.is_focused("Brake the middle ring")
}

test "a focus that's put elsewhere during the move stays there" {
  tab = open_tab("/")
  tab.press_in("Brake the inner ring", "enter")
  wait(200ms)
  elsewhere = each("a button", "a dialog", "the heading")
  match elsewhere {
    "a button" => tab.focus("Sound")
    "a dialog" => tab.press_in("Rules", "enter")
    else => tab.click(css("h1"))
  }

  let_it_play(tab)
  expect shown_round(tab) == 2 and not is_on_a_turns_button(tab)
  if elsewhere == "a button" { expect tab.is_focused("Sound") }
  if elsewhere == "a dialog" { expect tab.is_focused(css(".help h2")) }
}

test "a move by the mouse, a finger or a shortcut doesn't bring the focus to the buttons" {
  tab = open_for_two()
  tab.click("Toffee")
  match each("mouse", "finger", "shortcut") {
    "mouse" => tab.click("Shift outward")
    "finger" => tab.tap("Shift outward")
    else => tab.press("o")
  }

  let_it_play(tab)
  expect status(tab) == "Your move, parents." and not is_on_a_turns_button(tab)
}

test "after a move with Space, the focus waits on the prompt, and then goes to the first horse" {
  tab = open_for_two()
  tab.press_in("Brake the inner ring", "space")
  expect tab.is_focused(css(".prompt"))
  let_it_play(tab)
  expect status(tab) == "Your move, parents." and tab.is_focused("Duke")
}
