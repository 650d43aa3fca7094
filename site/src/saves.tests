// What one tab saves, and what it makes of a save that it finds. tabs.tests has several tabs.
import json
import test_tabs { BrowserTab, TabStorageArea, css, open_blank_tab, open_tab, wait }
import ./driver {
  described, latest_moves, let_it_play, plant_save, position, setup_line, shown_round, status,
  take_turns,
}
import ./game { Move }
import ./record { Record, Setup }

with test_tabs

test "a reload in the middle of a gallop keeps the move, and the page still answers it" {
  tab = open_tab("/")
  tab.click("Dot")
  tab.click("Bolt")
  wait(300ms)
  tab.reload()
  let_it_play(tab)
  expect position(tab, ".horse-dot") == (160, -280) and shown_round(tab) == 2
  tab.click("Undo")
  tab.reload()
  expect latest_moves(tab) == []
}

test "a move that can't be saved is played, and the page says so" {
  tab = open_tab("/")
  tab.set_storage_full(true)
  take_turns(tab, ["Brake the inner ring"])
  expect latest_moves(tab).size == 2 and tab.has_text(css("body"), "couldn't be saved")
}

// The save is tried both as the latest game and as this tab's own.
fn open_with_save(text: Str) -> BrowserTab {
  tab = open_blank_tab()
  plant_save(tab, each(TabStorageArea.local, TabStorageArea.session), "game", text)
  tab
}

test "a damaged save gives a fresh game" {
  tab = open_with_save(each("neigh", `{"setup":{"meadow":0},"moves":[]}`))
  expect tab.is_visible("Meadow 1, against a sleepy page") and status(tab) == "Your move, children."
}

test "a save is cut at a move that isn't allowed, and play goes on from there" {
  moves = List.filled(4, Move.brake(:inner))
  tab = open_with_save(json.encode(Record { setup: Setup { page_side: none }, moves }))
  expect status(tab) == "Your move, children." and shown_round(tab) == 2
  take_turns(tab, ["Brake the outer ring"])
  tab.reload()
  expect latest_moves(tab)
    == ["The parents braked the inner ring.", "The children braked the outer ring."]
}

test "a game that was saved before there were head starts opens without one" {
  tab = open_with_save(
    `{"setup":{"meadow":1,"page_side":null,"skill":"sleepy"},`
      + `"moves":[{"shift":["toffee","outward"]},{"shift":["velvet","outward"]}]}`
  )
  expect shown_round(tab) == 2 and setup_line(tab) == "Meadow 1, for two players"
  expect described(tab, "Toffee") == "On the middle ring at 11 o'clock. Moon now!"
  expect described(tab, "Comet") == "On the inner ring at 12 o'clock. No mark"
}

test "a saved game opens with its head start, and the line that names the meadow tells of it" {
  tab = open_with_save(
    `{"setup":{"meadow":1,"page_side":null,"skill":"sleepy","head_start":"children"},"moves":[]}`
  )
  expect tab.is_visible("Meadow 1, for two players, with a head start for the children")
  expect described(tab, "Toffee") == "On the middle ring at 2 o'clock. Moon in 1"
}
