import test_tabs { open_tab }
import ./driver { latest_moves, let_it_play, open_for_two, take_turns, whole_game }

with test_tabs

test "two rounds by the keyboard" {
  tab = open_for_two()
  var reports = List<Text>()
  for turn in ["3 o", "1 i", "3 b", "d"] {
    for key in turn.split(' ') { tab.press(key) }
    let_it_play(tab)
    reports.push(latest_moves(tab).last() else "")
  }

  expect reports == [
    "Toffee shifted outward.",
    "Duke shifted inward.",
    "Toffee bolted through the Moon gate!",
    "The parents braked the outer ring.",
  ]
  tab.press("u")
  expect latest_moves(tab) == reports[1..3]
}

test "a key does nothing without a horse, for a move that isn't allowed, or behind a dialog" {
  tab = open_tab("/")
  for key in ["b", "1", "o", "escape", "b"] { tab.press(key) }
  tab.click("Rules")
  tab.press("a")
  tab.press("escape")
  expect latest_moves(tab) == []
}

test "a key can't take the page's turn for it" {
  tab = open_tab("/")
  tab.press("a")
  tab.press("s")
  expect latest_moves(tab) == ["The children braked the inner ring."]
}

test "holding U takes back one move, and not the whole game" {
  tab = open_for_two()
  take_turns(tab, whole_game[..3])
  tab.key_down("u")
  for _ in 0..5 { tab.key_repeat("u") }
  tab.key_up("u")
  expect latest_moves(tab) == ["Toffee shifted outward.", "Velvet shifted outward."]
}

test "a key that's held does no more than one that's tapped" {
  set_time_limit(120s)
  key = each(commands).keys
  tab = open_for_two()
  take_turns(tab, whole_game[..2])
  tab.click("Dot")
  tab.key_down(key)
  let_it_play(tab)
  tapped = tab.screen()
  tab.key_repeat(key)
  expect tab.screen() == tapped
}
