// Each tab keeps its own game, and a new one opens on the game that a person changed last.
import json
import random
import test_tabs { BrowserTab, open_tab, role, wait }
import ./driver {
  click_move, expect_to_show, latest_moves, let_it_play, open_for_two, pick_puzzle, setup_line,
  shown_round, start_game, status, take_turns,
}
import ./planner { choose_move }
import ./record { Record, Setup }
import ./samples { random_move }

with test_tabs

test "two tabs keep their own games, and a third opens on the later one" {
  (first, second) = (open_tab("/"), open_tab("/"))
  first.click("Brake the inner ring")
  start_game(second, ["Two players"], meadow: 7)
  let_it_play(first)
  expect latest_moves(first).size == 2 and latest_moves(second) == []
  take_turns(second, ["Brake the outer ring"])
  third = open_tab("/")
  expect third.is_visible("Meadow 7, for two players")
  expect latest_moves(third) == ["The children braked the outer ring."]
}

test "a game outlasts a reload, though another tab has started a new one" {
  first = open_tab("/")
  take_turns(first, ["Brake the inner ring"])
  start_game(open_tab("/"), ["Two players"], meadow: 7)
  first.reload()
  expect shown_round(first) == 2 and setup_line(first) == "Meadow 1, against a sleepy page"
}

// How a tab is left with the page's answer still due, and how it's come back to.
type Absence = hidden | hidden_and_reloaded | in_a_puzzle

test "the page's answer in an old tab doesn't take the place of a newer game" {
  absence = each(Absence.all)
  first = open_tab("/")
  click_move(first, :shift(:toffee, :outward))
  if absence == :in_a_puzzle { pick_puzzle(first, 1) } else { first.hide() }
  second = open_tab("/")
  let_it_play(second)
  take_turns(second, ["Toffee: Bolt"])
  second.close()

  if absence == :in_a_puzzle { first.click("Back to my game") } else { first.show() }
  if absence == :hidden_and_reloaded { first.reload() }
  let_it_play(first)
  expect shown_round(first) == 2
  first.reload()
  expect shown_round(first) == 2
  third = open_tab("/")
  expect shown_round(third) == 3 and third.is_visible(role(:img, "Children: 1 of 3"))

  take_turns(first, ["Brake the inner ring"])
  expect open_tab("/").screen() == first.screen()
}

test "nor does the answer in a tab that was frozen, and never heard of the newer game" {
  tab = open_tab("/")
  click_move(tab, :shift(:toffee, :outward))
  tab.store(:local, "game", json.encode(Record { setup: Setup { meadow: 7 } }), is_heard: false)
  let_it_play(tab)
  expect latest_moves(tab).size == 2 and open_tab("/").is_visible("Meadow 7, against a sleepy page")
}

test "a new tab opens at once on the page's answer to the latest move" {
  first = open_tab("/")
  take_turns(first, ["Toffee: Shift outward"])
  first.close()
  second = open_tab("/")
  expect status(second) == "Your move, children." and shown_round(second) == 2
  expect latest_moves(second) == ["Toffee shifted outward.", "Maple shifted outward."]
}

type Deed = play | undo | start | reload | reopen

test "whatever three tabs do, each keeps its own game, and a new one opens on the latest" {
  set_time_limit(120s)
  var rng = random.new(each(1, 2))
  var tabs = [open_for_two(), open_tab("/"), open_tab("/")]
  var latest = Record { setup: Setup { page_side: none } }
  var records = List.filled(3, latest)
  for _ in 0..20 {
    at = rng.below(3)
    deed = Deed.all[rng.below(5)]
    match deed {
      :play => {
        move = random_move(records[at].replay().game, edit rng)
        click_move(tabs[at], move)
        let_it_play(tabs[at])
        records[at].moves.push(move)
      }
      :undo => {
        if records[at].moves.pop() is none { continue }
        tabs[at].click("Undo")
      }
      :start => {
        meadow = rng.below(9999) + 1
        start_game(tabs[at], [], meadow)
        records[at] = Record { setup: Setup { meadow, page_side: none } }
      }
      :reload => tabs[at].reload()
      :reopen => {
        tabs[at].close()
        tabs[at] = open_tab("/")
        records[at] = latest
      }
    }

    if deed is :play | :undo | :start { latest = records[at] }
    for shown, tab in tabs { expect_to_show(tab, records[shown].replay().game) }
  }
}

fn game_in(tab: BrowserTab) -> Record {
  json.decode<Record>(tab.stored(:session, "game") else panic("the tab has no game"))
}

fn with_answer(saved: Record) -> Record {
  position = saved.replay().game
  if position.mover() != saved.setup.page_side { return saved }
  answer = choose_move(position, saved.setup.skill) else return saved
  Record { ..saved, moves: saved.moves + [answer] }
}

// At each step a person comes to one of three tabs, may change its game, and leaves it at once.
test "whenever the page answers, a new tab opens on the game that a person last changed" {
  set_time_limit(480s)
  var rng = random.new(each(1..=4))
  var tabs = [open_tab("/"), open_tab("/"), open_tab("/")]
  var latest = Record {}
  var author: Int? = none
  for _ in 0..30 {
    at = rng.below(3)
    tab = tabs[at]
    tab.set_frame_rate(5)
    tab.show()
    if tab.is_visible("Back to my game") { tab.click("Back to my game") }
    if rng.below(2) == 0 {
      let_it_play(tab)
      match rng.below(4) {
        0 if tab.is_enabled("Undo") => tab.click("Undo")
        1 => start_game(tab, [["Children", "Parents"][rng.below(2)]], rng.below(9999) + 1)
        else => click_move(tab, random_move(game_in(tab).replay().game, edit rng))
      }

      (latest, author) = (game_in(tab), at)
    }

    match rng.below(4) {
      0 => tab.hide()
      1 => pick_puzzle(tab, 1)
      2 => tab.reload()
      else => {
        tab.close()
        tabs[at] = open_tab("/")
        if author == at { author = none }
      }
    }

    wait(1s * rng.below(4))
    visitor = open_tab("/")
    expect [latest, with_answer(latest)].has(game_in(visitor))
    if author is some(mover) and game_in(tabs[mover]) != latest {
      expect game_in(visitor) == game_in(tabs[mover])
    }

    visitor.close()
  }
}

test "a puzzle, going back and Hint leave the latest game alone, but Undo takes its place" {
  first = open_tab("/")
  take_turns(first, ["Toffee: Shift outward"])
  start_game(open_tab("/"), ["Two players"], meadow: 7)
  pick_puzzle(first, 3)
  take_turns(first, ["Brake the inner ring", "Undo", "Back to my game", "Hint"])
  expect setup_line(open_tab("/")) == "Meadow 7, for two players"
  first.click("Undo")
  last = open_tab("/")
  expect setup_line(last) == "Meadow 1, against a sleepy page" and shown_round(last) == 1
}
