// Helpers for the page tests. Most of those play on meadow 1, and work out their answers from this:
//
//     Ring    Rate  Marks                          Horses
//     inner   +2                                   Toffee 2, Velvet 4, Major 8, Comet 10
//     middle  -3    Sun 4, Moon 11                 Dot 3, Maple 9
//     outer   -1    Clover 0, Heart 6, Star 8      Pip 4, Duke 10
import json
import test_tabs { BrowserTab, TabStorageArea, css, open_blank_tab, open_tab, role, wait }
import ./carousel { Ring }
import ./game { Game, Move }
import ./herd { Horse }
import ./pose { pose_of }
import ./record { Record, Setup }
import ./samples { close_win }
import ./words

pub fn status(tab: BrowserTab) -> Text { tab.texts(css(".prompt")).join("") }
pub fn shown_tip(tab: BrowserTab) -> Text { tab.texts(css(".moves p")).join("") }
pub fn setup_line(tab: BrowserTab) -> Text { tab.texts(css(".setup")).join("") }
pub fn latest_moves(tab: BrowserTab) -> List<Text> { tab.texts(css("[role=log] li")) }
pub fn result_lines(tab: BrowserTab) -> List<Text> { tab.texts(css(".finale h2, .finale p")) }

pub fn shown_round(tab: BrowserTab) -> Int {
  [round] = tab.texts(css(".round b")) else panic("the page doesn't show one round")
  round.to_int() else panic("{round}")
}

// What a horse's button says of where it is, and of what lies ahead.
pub fn described(tab: BrowserTab, horse: Str) -> Text {
  tab.attribute(horse, "aria-description") else panic("{horse} has no description")
}

pub const seen_twice = "This position has come up twice. A third time is a draw."

// Where something is drawn, to the nearest unit. Its transform begins "translate(X Y)".
pub fn position(tab: BrowserTab, selector: Str) -> (Int, Int) {
  transform = tab.attribute(css(selector), "transform") else panic("{selector} has no transform")
  (pair, _) = (transform.strip_prefix("translate(") else panic("{transform}")).cut(')')
  (x, some(y)) = pair.cut(' ') else panic("{transform}")
  (whole(x), whole(y))
}

fn whole(number: Str) -> Int { number.to_float()?.round().to_int() else panic("{number}") }

pub fn start_game(tab: BrowserTab, choices: [Str], meadow: Int = 1) {
  tab.click("New game")
  for choice in choices { tab.click(role(:radio, choice)) }
  tab.type("Meadow", "{meadow}")
  tab.click("Start")
}

// The form has to be open.
pub fn chosen_head_start(tab: BrowserTab) -> List<Text> {
  labels: List<Text> = ["Nobody", "The children", "The parents"]
  labels.filter(label => tab.is_checked(role(:radio, label)))
}

pub fn open_for_two() -> BrowserTab {
  tab = open_tab("/")
  start_game(tab, ["Two players"])
  tab
}

// Loads the page, with this text waiting in its storage.
pub fn plant_save(tab: BrowserTab, area: TabStorageArea, key: Str, text: Str) {
  tab.store(area, key, text)
  tab.visit("/")
}

// Loads the page on a saved game for two, unless the setup says otherwise.
pub fn load_game(
  tab: BrowserTab,
  moves: [Move],
  setup: Setup = Setup { page_side: none },
  area: TabStorageArea = :session,
) {
  plant_save(tab, area, "game", json.encode(Record { setup, moves }))
}

// Opens a new tab on such a game.
pub fn open_after(moves: [Move], setup: Setup = Setup { page_side: none }) -> BrowserTab {
  tab = open_blank_tab()
  load_game(tab, moves, setup, area: :local)
  tab
}

// A move as `take_turns` takes it.
fn turn_of(move: Move) -> Text {
  match move {
    :shift(horse, way) => "{horse.title}: Shift {way.name}"
    :brake(ring) => "Brake the {ring.name} ring"
    :bolt(horse) => "{horse.title}: Bolt"
  }
}

pub fn click_move(tab: BrowserTab, move: Move) {
  for label in turn_of(move).split_text(": ") { tab.click(label) }
}

// Waits for everything to stop moving.
pub fn let_it_play(tab: BrowserTab) {
  tab.set_frame_rate(5)
  wait(10s)
}

// Each turn is a horse and its button, as in "Pip: Bolt", or else a brake's button.
pub fn take_turns(tab: BrowserTab, turns: [Text]) {
  for turn in turns {
    for label in turn.split_text(": ") { tab.click(label) }
    let_it_play(tab)
  }
}

pub const whole_game: List<Text> = close_win.map(move => turn_of(move))

pub fn pick_puzzle(tab: BrowserTab, number: Int) {
  tab.click("Puzzles")
  tab.click(css(".book button[aria-label^='{number}. ']"))
}

pub fn open_puzzle(number: Int) -> BrowserTab {
  tab = open_tab("/")
  pick_puzzle(tab, number)
  tab
}

pub fn solve_puzzle_3(tab: BrowserTab) {
  take_turns(tab, ["Toffee: Shift outward"])
  was_braked = latest_moves(tab).last() == "The parents braked the middle ring."
  take_turns(tab, [if was_braked { "Toffee: Bolt" } else { "Comet: Bolt" }])
  expect status(tab) == "Solved!"
}

pub fn expect_to_show(tab: BrowserTab, expected: Game) {
  for horse in Horse.all {
    transform = tab.attribute(css(".horse-{horse.name}"), "transform")
    expect transform == "{pose_of(expected, horse).spot.translation()} scale(1.00)"
  }

  side = expected.mover() else panic("the game is over")
  expect status(tab) == "Your move, {side.name}."
  expect shown_round(tab) == expected.round
  expect tab.texts(css(".brake small")) == Ring.all.map(ring => words.ring_outlook(expected, ring))
  expect tab.texts(css(".mount small"))
    == side.horses().map(horse => words.outlook(expected, horse))
}

// What a person does while their move is being shown.
pub type Reaction = watch | reload | undo
