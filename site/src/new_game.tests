// The form that sets up a game. head_start.tests plays the games that have a head start.
import test_tabs { open_tab, role }
import ./driver { chosen_head_start, latest_moves, setup_line, start_game, take_turns }

with test_tabs

test "a meadow that doesn't exist can't be started, and Cancel keeps the game" {
  tab = open_tab("/")
  take_turns(tab, ["Brake the inner ring"])
  tab.click("New game")
  tab.type("Meadow", each("", "0", "10000", "oats"))
  expect tab.is_disabled("Start")
  tab.click("Cancel")
  expect latest_moves(tab).size == 2 and tab.is_visible("Meadow 1, against a sleepy page")
}

test "the form opens on \"Nobody\" at a first visit, and Cancel forgets another choice" {
  tab = open_tab("/")
  tab.click("New game")
  expect tab.is_visible("Who gets a head start?") and chosen_head_start(tab) == ["Nobody"]
  for label in ["The parents", "Cancel", "New game"] { tab.click(label) }
  expect chosen_head_start(tab) == ["Nobody"]
}

test "a game for two switches the skills off, and keeps the one that was chosen" {
  tab = open_tab("/")
  start_game(tab, ["Cunning"])
  start_game(tab, ["Two players"])
  tab.click("New game")
  expect Skill.all.all(skill => tab.is_disabled(role(:radio, skill.title)))
  expect tab.is_checked(role(:radio, "Cunning"))
  tab.click(role(:radio, "Children"))
  tab.type("Meadow", "9999")
  tab.click("Start")
  expect setup_line(tab) == "Meadow 9999, against a cunning page"
}
