import json
import random
import test_tabs { BrowserTab, TabStorageArea, css, open_blank_tab, open_tab, role, wait }
import ./driver {
  click_move, described, latest_moves, let_it_play, open_after, open_for_two, pick_puzzle,
  plant_save, position, result_lines, seen_twice, setup_line, shown_round, start_game, status,
  take_turns, whole_game,
}
import ./carousel { Ring }
import ./deal { deal }
import ./planner { Skill }
import ./pose { pose_of }
import ./samples { braking_for, random_move, standoff }

with test_tabs

test "the page answers a move, and its horses can't be touched meanwhile" {
  tab = open_tab("/")
  tab.double_click("Brake the inner ring")
  wait(700ms)
  expect status(tab) == "The parents take their turn…" and tab.count(css(".choosable")) == 0
  expect tab.is_disabled("Brake the outer ring") and latest_moves(tab).size == 1
  let_it_play(tab)
  expect status(tab) == "Your move, children." and shown_round(tab) == 2
}

test "the page opens as the children, and beats parents who only brake" {
  tab = open_tab("/")
  start_game(tab, ["Parents", "Lively"], meadow: 42)
  expect tab.is_visible("Meadow 42, against a lively page")
  let_it_play(tab)
  expect latest_moves(tab).size == 1
    and tab.texts(css(".mount b")) == ["Duke", "Maple", "Major", "Velvet"]
  for round in 0..12 {
    if status(tab) != "Your move, parents." { break }
    take_turns(tab, [if round % 2 == 0 { "Brake the inner ring" } else { "Brake the middle ring" }])
  }

  expect status(tab) == "The children win!"
}

test "a new game in the middle of a gallop leaves nothing of the old one" {
  tab = open_tab("/")
  tab.click("Dot")
  tab.click("Bolt")
  wait(500ms)
  start_game(tab, [])
  let_it_play(tab)
  expect position(tab, ".horse-dot") == (160, 0) and latest_moves(tab) == []
  expect tab.count(css(".choosable")) == 4
}

test "a meadow that doesn't exist can't be started, and Cancel keeps the game" {
  tab = open_tab("/")
  take_turns(tab, ["Brake the inner ring"])
  tab.click("New game")
  tab.type("Meadow", each("", "0", "10000", "oats"))
  expect tab.is_disabled("Start")
  tab.click("Cancel")
  expect latest_moves(tab).size == 2 and tab.is_visible("Meadow 1, against a sleepy page")
}

test "Undo goes back to the person's turn, whatever is moving at the time" {
  tab = open_tab("/")
  expect tab.is_disabled("Undo")
  tab.click("Dot")
  tab.click("Bolt")
  wait(each(500ms, 1500ms, 2s, 3s, 6s))
  tab.click("Undo")
  let_it_play(tab)
  expect (position(tab, ".horse-dot"), position(tab, ".horse-maple")) == ((160, 0), (-160, 0))
  expect status(tab) == "Your move, children."
    and latest_moves(tab) == []
    and tab.is_disabled("Undo")
}

test "a hint points out a move without making it, and a win can be undone" {
  tab = open_for_two()
  take_turns(tab, whole_game[..10])
  tab.click("Hint")
  expect status(tab) == "Try letting Dot bolt." and tab.texts(css(".hinted b")) == ["Bolt"]
  take_turns(tab, ["Bolt"])
  expect status(tab) == "The children win!"
  tab.click("Undo")
  expect status(tab) == "Your move, children." and tab.count(css(".gate-heart.open")) == 1
}

test "a reload in the middle of a gallop keeps the move, and the page still answers it" {
  tab = open_tab("/")
  tab.click("Dot")
  tab.click("Bolt")
  wait(300ms)
  tab.reload()
  let_it_play(tab)
  expect position(tab, ".horse-dot") == (160, -280) and shown_round(tab) == 2
  tab.click("Undo")
  tab.reload()
  expect latest_moves(tab) == []
}

test "two tabs keep their own games, and a third opens on the later one" {
  (first, second) = (open_tab("/"), open_tab("/"))
  first.click("Brake the inner ring")
  start_game(second, ["Two players"], meadow: 7)
  let_it_play(first)
  expect latest_moves(first).size == 2 and latest_moves(second) == []
  take_turns(second, ["Brake the outer ring"])
  third = open_tab("/")
  expect third.is_visible("Meadow 7, for two players")
  expect latest_moves(third) == ["The children braked the outer ring."]
}

// The save is tried both as the latest game and as this tab's own.
fn open_with_save(text: Str) -> BrowserTab {
  tab = open_blank_tab()
  plant_save(tab, each(TabStorageArea.local, TabStorageArea.session), "game", text)
  tab
}

test "a damaged save gives a fresh game" {
  tab = open_with_save(each("neigh", `{"setup":{"meadow":0},"moves":[]}`))
  expect tab.is_visible("Meadow 1, against a sleepy page") and status(tab) == "Your move, children."
}

test "a game that was saved before there were head starts opens without one" {
  tab = open_with_save(
    `{"setup":{"meadow":1,"page_side":null,"skill":"sleepy"},`
      + `"moves":[{"shift":["toffee","outward"]},{"shift":["velvet","outward"]}]}`
  )
  expect shown_round(tab) == 2 and setup_line(tab) == "Meadow 1, for two players"
  expect described(tab, "Toffee") == "On the middle ring at 11 o'clock. Moon now!"
  expect described(tab, "Comet") == "On the inner ring at 12 o'clock. No mark"
}

test "a saved game opens with its head start, and the line that names the meadow tells of it" {
  tab = open_with_save(
    `{"setup":{"meadow":1,"page_side":null,"skill":"sleepy","head_start":"children"},"moves":[]}`
  )
  expect tab.is_visible("Meadow 1, for two players, with a head start for the children")
  expect described(tab, "Toffee") == "On the middle ring at 2 o'clock. Moon in 1"
}

test "a move that can't be saved is played, and the page says so" {
  tab = open_tab("/")
  tab.set_storage_full(true)
  take_turns(tab, ["Brake the inner ring"])
  expect latest_moves(tab).size == 2 and tab.has_text(css("body"), "couldn't be saved")
}

test "the page plays with the skill that was chosen" {
  set_time_limit(120s)
  tab = open_tab("/")
  var openings = Set<Move>()
  for skill in Skill.all {
    opening = choose_move(deal(42), skill) else never
    openings.add(opening)
    start_game(tab, ["Parents", skill.title], meadow: 42)
    let_it_play(tab)
    expect latest_moves(tab) == [words.report(deal(42), opening)]
  }

  expect openings.size > 1
}

test "a save is cut at a move that isn't allowed, and play goes on from there" {
  moves = List.filled(4, Move.brake(:inner))
  tab = open_with_save(json.encode(Record { setup: Setup { page_side: none }, moves }))
  expect status(tab) == "Your move, children." and shown_round(tab) == 2
  take_turns(tab, ["Brake the outer ring"])
  tab.reload()
  expect latest_moves(tab)
    == ["The parents braked the inner ring.", "The children braked the outer ring."]
}

fn expect_to_show(tab: BrowserTab, expected: Game) {
  for horse in Horse.all {
    transform = tab.attribute(css(".horse-{horse.name}"), "transform")
    expect transform == "{pose_of(expected, horse).spot.translation()} scale(1.00)"
  }

  side = expected.mover() else panic("the game is over")
  expect status(tab) == "Your move, {side.name}."
  expect shown_round(tab) == expected.round
  expect tab.texts(css(".brake small")) == Ring.all.map(ring => words.ring_outlook(expected, ring))
  expect tab.texts(css(".mount small"))
    == side.horses().map(horse => words.outlook(expected, horse))
}

// What a person does while their move is being shown.
type Reaction = watch | reload | undo

test "the live game, Undo and a reload all give the position that the rules do" {
  set_time_limit(120s)
  meadow = each(2, 1366, 9999)
  var rng = random.new(meadow)
  tab = open_tab("/")
  start_game(tab, ["Two players"], meadow)
  tab.set_frame_rate(5)
  var expected = deal(meadow)
  for _ in 0..20 {
    move = random_move(expected, edit rng)
    click_move(tab, move)
    wait(100ms * rng.below(27))
    reaction = Reaction.all[rng.below(3)]
    if reaction == :reload { tab.reload() }
    if reaction == :undo { tab.click("Undo") } else { expected = expected.at_next_turn(move) }
    let_it_play(tab)
    expect_to_show(tab, expected)
  }
}

test "the rings don't turn after the parents' winning move, live or on a reload" {
  set_time_limit(120s)
  tab = open_tab("/")
  for round in 0..20 {
    if status(tab) != "Your move, children." { break }
    take_turns(tab, [if round % 2 == 0 { "Brake the inner ring" } else { "Brake the middle ring" }])
    has_won = status(tab) == "The parents win!"
    expect shown_round(tab) == if has_won { round + 1 } else { round + 2 }
  }

  expect status(tab) == "The parents win!"
  shown = tab.screen()
  tab.reload()
  expect tab.screen() == shown
}

test "a game outlasts a reload, though another tab has started a new one" {
  first = open_tab("/")
  take_turns(first, ["Brake the inner ring"])
  start_game(open_tab("/"), ["Two players"], meadow: 7)
  first.reload()
  expect shown_round(first) == 2 and setup_line(first) == "Meadow 1, against a sleepy page"
}

// How a tab is left with the page's answer still due, and how it's come back to.
type Absence = hidden | hidden_and_reloaded | in_a_puzzle

test "the page's answer in an old tab doesn't take the place of a newer game" {
  absence = each(Absence.all)
  first = open_tab("/")
  click_move(first, :shift(:toffee, :outward))
  if absence == :in_a_puzzle { pick_puzzle(first, 1) } else { first.hide() }
  second = open_tab("/")
  let_it_play(second)
  take_turns(second, ["Toffee: Bolt"])
  second.close()

  if absence == :in_a_puzzle { first.click("Back to my game") } else { first.show() }
  if absence == :hidden_and_reloaded { first.reload() }
  let_it_play(first)
  expect shown_round(first) == 2
  first.reload()
  expect shown_round(first) == 2
  third = open_tab("/")
  expect shown_round(third) == 3 and third.is_visible(role(:img, "Children: 1 of 3"))

  take_turns(first, ["Brake the inner ring"])
  expect open_tab("/").screen() == first.screen()
}

test "nor does the answer in a tab that was frozen, and never heard of the newer game" {
  tab = open_tab("/")
  click_move(tab, :shift(:toffee, :outward))
  tab.store(:local, "game", json.encode(Record { setup: Setup { meadow: 7 } }), is_heard: false)
  let_it_play(tab)
  expect latest_moves(tab).size == 2 and open_tab("/").is_visible("Meadow 7, against a sleepy page")
}

test "a new tab opens at once on the page's answer to the latest move" {
  first = open_tab("/")
  take_turns(first, ["Toffee: Shift outward"])
  first.close()
  second = open_tab("/")
  expect status(second) == "Your move, children." and shown_round(second) == 2
  expect latest_moves(second) == ["Toffee shifted outward.", "Maple shifted outward."]
}

type Deed = play | undo | start | reload | reopen

test "whatever three tabs do, each keeps its own game, and a new one opens on the latest" {
  set_time_limit(120s)
  var rng = random.new(each(1, 2))
  var tabs = [open_for_two(), open_tab("/"), open_tab("/")]
  var latest = Record { setup: Setup { page_side: none } }
  var records = List.filled(3, latest)
  for _ in 0..20 {
    at = rng.below(3)
    deed = Deed.all[rng.below(5)]
    match deed {
      :play => {
        move = random_move(records[at].replay().game, edit rng)
        click_move(tabs[at], move)
        let_it_play(tabs[at])
        records[at].moves.push(move)
      }
      :undo => {
        if records[at].moves.pop() is none { continue }
        tabs[at].click("Undo")
      }
      :start => {
        meadow = rng.below(9999) + 1
        start_game(tabs[at], [], meadow)
        records[at] = Record { setup: Setup { meadow, page_side: none } }
      }
      :reload => tabs[at].reload()
      :reopen => {
        tabs[at].close()
        tabs[at] = open_tab("/")
        records[at] = latest
      }
    }

    if deed is :play | :undo | :start { latest = records[at] }
    for shown, tab in tabs { expect_to_show(tab, records[shown].replay().game) }
  }
}

fn game_in(tab: BrowserTab) -> Record {
  json.decode<Record>(tab.stored(:session, "game") else panic("the tab has no game"))
}

fn with_answer(saved: Record) -> Record {
  position = saved.replay().game
  if position.mover() != saved.setup.page_side { return saved }
  answer = choose_move(position, saved.setup.skill) else return saved
  Record { ..saved, moves: saved.moves + [answer] }
}

// At each step a person comes to one of three tabs, may change its game, and leaves it at once.
test "whenever the page answers, a new tab opens on the game that a person last changed" {
  set_time_limit(120s)
  var rng = random.new(each(1..=4))
  var tabs = [open_tab("/"), open_tab("/"), open_tab("/")]
  var latest = Record {}
  var author: Int? = none
  for _ in 0..30 {
    at = rng.below(3)
    tab = tabs[at]
    tab.set_frame_rate(5)
    tab.show()
    if tab.is_visible("Back to my game") { tab.click("Back to my game") }
    if rng.below(2) == 0 {
      let_it_play(tab)
      match rng.below(4) {
        0 if tab.is_enabled("Undo") => tab.click("Undo")
        1 => start_game(tab, [["Children", "Parents"][rng.below(2)]], rng.below(9999) + 1)
        else => click_move(tab, random_move(game_in(tab).replay().game, edit rng))
      }

      (latest, author) = (game_in(tab), at)
    }

    match rng.below(4) {
      0 => tab.hide()
      1 => pick_puzzle(tab, 1)
      2 => tab.reload()
      else => {
        tab.close()
        tabs[at] = open_tab("/")
        if author == at { author = none }
      }
    }

    wait(1s * rng.below(4))
    visitor = open_tab("/")
    expect [latest, with_answer(latest)].has(game_in(visitor))
    if author is some(mover) and game_in(tabs[mover]) != latest {
      expect game_in(visitor) == game_in(tabs[mover])
    }

    visitor.close()
  }
}

fn expect_round(tab: BrowserTab, round: Int, is_repeat: Bool) {
  expect shown_round(tab) == round and result_lines(tab) == []
  expect tab.is_visible(seen_twice) == is_repeat
}

fn expect_draw(tab: BrowserTab, score: Str) {
  expect result_lines(tab) == ["It's a draw!", "The same position came up three times.", score]
}

fn play_moves(tab: BrowserTab, moves: [Move], first_repeat: Int) {
  for at, move in moves {
    round = at / 2 + 1
    expect_round(tab, round, is_repeat: round >= first_repeat)
    click_move(tab, move)
    let_it_play(tab)
  }
}

test "a game of nothing but brakes is drawn after 49 rounds, and a new one counts afresh" {
  set_time_limit(120s)
  tab = open_for_two()
  play_moves(tab, braking_for(49), first_repeat: 26)
  expect_draw(tab, "0 gates to 0, in 49 rounds.")
  expect shown_round(tab) == 49
  tab.click("This one again")
  play_moves(tab, braking_for(3), first_repeat: 26)
}

test "a standoff is drawn after 25 rounds" {
  set_time_limit(120s)
  tab = open_after([], Setup { meadow: 1366, page_side: none })
  play_moves(tab, standoff, first_repeat: 21)
  expect_draw(tab, "2 gates to 2, in 25 rounds.")
}

test "a draw outlasts a reload and can be undone, even in an old save that went on past it" {
  tab = open_after(braking_for(each(49, 60)))
  expect_draw(tab, "0 gates to 0, in 49 rounds.")
  tab.reload()
  expect_draw(tab, "0 gates to 0, in 49 rounds.")
  tab.click("Undo")
  expect_round(tab, 49, is_repeat: true)
  expect status(tab) == "Your move, parents."
  take_turns(tab, ["Brake the outer ring"])
  expect_round(tab, 50, is_repeat: false)
  take_turns(tab, ["Undo", "Brake the inner ring"])
  expect_draw(tab, "0 gates to 0, in 49 rounds.")
}

test "a position that was undone no longer counts, and a reload doesn't count it again" {
  tab = open_after(braking_for(25))
  for _ in 0..3 {
    tab.click("Undo")
    expect_round(tab, 25, is_repeat: false)
    take_turns(tab, ["Brake the inner ring"])
    expect_round(tab, 26, is_repeat: true)
  }

  tab.reload()
  expect_round(tab, 26, is_repeat: true)
}

test "Undo or a reload while the drawing move is shown agrees with watching it" {
  set_time_limit(120s)
  tab = open_after(braking_for(49)[..97])
  tab.set_frame_rate(5)
  tab.click("Brake the inner ring")
  wait(each(200ms, 1s))
  reaction = each(Reaction.all)
  if reaction == :reload { tab.reload() }
  if reaction == :undo { tab.click("Undo") }
  let_it_play(tab)
  if reaction == :undo {
    expect_round(tab, 49, is_repeat: true)
  } else {
    expect_draw(tab, "0 gates to 0, in 49 rounds.")
  }
}

test "the page stops at a draw from either side, and Undo gives the person their move again" {
  person = each(Side.all)
  last = standoff.size - 2 + Int(person)
  tab = open_after(standoff[..last], Setup {
    meadow: 1366,
    page_side: person.other(),
    skill: :lively,
  })

  click_move(tab, standoff[last])
  let_it_play(tab)
  expect_draw(tab, "2 gates to 2, in 25 rounds.")
  take_turns(tab, ["Undo"])
  expect_round(tab, 25, is_repeat: true)
  expect status(tab) == "Your move, {person.name}."
}
