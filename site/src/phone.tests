// What's promised on a phone. These run in Chromium, where a new tab is slow, so a test that has
// many cases goes through them in one.
import test_tabs { BoundingBox, BrowserTab, css, open_blank_tab, wait }
import ./book { puzzle_at }
import ./driver {
  let_it_play, load_game, pick_puzzle, result_lines, shown_round, start_game, status, take_turns,
  whole_game,
}
import ./game { Move }
import ./record { Setup }
import ./samples { braking_for, close_win }

with test_tabs

const phone_width = 390
const phone_height = 800

// The least height of a button that's for a finger.
const finger_height = 44.0

// Buttons and their words are larger with a touch screen.
fn open_phone(has_touch: Bool, width: Int = phone_width) -> BrowserTab {
  tab = open_blank_tab()
  if has_touch { tab.add_touch_screen() }
  tab.resize(width, phone_height)
  tab.visit("/")
  tab
}

fn expect_on_phone(tab: BrowserTab, targets: [Text]) {
  for target in targets {
    boxes = tab.bounding_boxes(target)
    expect not boxes.is_empty()
    for box in boxes {
      expect box.x >= 0.0 and box.x + box.width <= F64(phone_width)
      expect box.y >= 0.0 and box.y + box.height <= F64(phone_height)
    }
  }
}

fn expect_play_to_fit(tab: BrowserTab) {
  expect_on_phone(tab, [css("header, .stage, .corner, .scores, .tile, .finale")])
}

fn expect_dialog_to_fit(tab: BrowserTab) {
  wait(1s)
  frame = tab.bounding_box(css("dialog"))
  contents = css("dialog, dialog h2, dialog input, dialog button")
  expect_on_phone(tab, [contents])
  for box in tab.bounding_boxes(contents) {
    expect box.y >= frame.y and box.y + box.height <= frame.y + frame.height
  }
}

fn expect_to_suit_a_finger(tab: BrowserTab, target: Str) {
  expect (tab.bounding_boxes(target).map(box => box.height).min() else 0.0) >= finger_height
}

// Where the buttons for shifts, bolts and brakes are.
fn places_of_moves(tab: BrowserTab) -> List<BoundingBox> {
  tab.bounding_boxes(css(".moves, .moves button, .brake"))
}

// A browser gives a tap to a button that's close by, so it isn't enough that none overlaps.
fn expect_no_button_near(tab: BrowserTab, places: [BoundingBox]) {
  for button in tab.bounding_boxes(css("button:enabled")) {
    reach = BoundingBox { ..button, y: button.y - 20.0, height: button.height + 40.0 }
    expect not places.any(place => place.overlaps(reach))
  }
}

// Taps the middle of where something was, whatever is there now.
fn tap_again(tab: BrowserTab, box: BoundingBox) {
  page = tab.bounding_box(css("main"))
  tab.finger_down(css("main"), box.x + box.width / 2.0 - page.x, box.y + box.height / 2.0 - page.y)
  tab.finger_up()
}

test "a whole game fits at every step" {
  set_time_limit(120s)
  tab = open_phone(has_touch: each(false, true))
  load_game(tab, [])
  for turn in whole_game {
    for label in turn.split_text(": ") {
      tab.click(label)
      expect_play_to_fit(tab)
    }

    let_it_play(tab)
    expect_play_to_fit(tab)
  }
}

test "each puzzle fits from its start to its result, and so does the book" {
  set_time_limit(240s)
  has_touch = each(false, true)
  tab = open_phone(has_touch)
  for number in 1..=18 {
    tab.click("Puzzles")
    expect_dialog_to_fit(tab)
    tab.click(css(".book button[aria-label^='{number}. ']"))
    if has_touch { expect_to_suit_a_finger(tab, css(".brake")) }
    var places = List<BoundingBox>()
    for _ in 0..puzzle_at(number).move_limit {
      expect_play_to_fit(tab)
      tab.click("Hint")
      places += places_of_moves(tab)
      expect_play_to_fit(tab)
      tab.click(css(".hinted"))
      let_it_play(tab)
    }

    expect status(tab) == "Solved!"
    expect_play_to_fit(tab)
    expect_no_button_near(tab, places)
  }

  tab.click("Puzzles")
  expect tab.is_visible("18 of 18 solved")
  expect_dialog_to_fit(tab)
}

test "the form for a new game fits, on a first visit and after a game" {
  set_time_limit(120s)
  has_touch = each(false, true)
  tab = open_phone(has_touch)
  for is_after_game in [false, true] {
    if is_after_game { load_game(tab, close_win) }
    if has_touch { tab.tap("New game") } else { tab.click("New game") }
    expect_dialog_to_fit(tab)
    expect not tab.overflows_horizontally(css("dialog"))
    if has_touch {
      for label in ["Start", "Cancel"] { expect_to_suit_a_finger(tab, label) }
    }
  }
}

test "the board's words for a picked horse can be read, with Undo and Hint in its corners" {
  set_time_limit(120s)
  tab = open_phone(has_touch: each(false, true))
  for (horse, is_in_puzzle) in [("Pip", false), ("Dot", false), ("Dot", true)] {
    if is_in_puzzle { pick_puzzle(tab, 12) }
    tab.click(horse)
    expect_play_to_fit(tab)
    expect_on_phone(tab, ["Undo", "Hint", "Puzzles"])
    expect not tab.overflows_horizontally(css("html"))

    // A line of 12-pixel text is about this tall.
    labels = tab.bounding_boxes(css(".stop text, .landing > text"))
    expect labels.size == 4 and labels.all(label => label.height >= 13.5)
  }
}

test "the word of a repeat fits above the score, even on a narrower phone" {
  set_time_limit(120s)
  (width, has_touch) = each((320, false), (phone_width, false), (phone_width, true))
  tab = open_phone(has_touch, width)
  load_game(tab, braking_for(25))
  expect_on_phone(tab, [css(".repeat"), css(".stage"), css(".brake")])
  expect not tab.overflows_horizontally(css("html"))
    and not tab.overflows_horizontally(css(".repeat"))
  notice = tab.bounding_box(css(".repeat"))
  expect notice.y + notice.height <= tab.bounding_box(css(".scores")).y
}

test "a puzzle's goal and its longest words leave room for every move" {
  set_time_limit(120s)
  tab = open_phone(has_touch: each(false, true))
  pick_puzzle(tab, 15)
  take_turns(tab, ["Brake the outer ring", "Hint"])
  expect status(tab) == "It can't be done from here. Try Undo."
  expect_play_to_fit(tab)
  expect_on_phone(tab, [css("h1"), css(".goal"), "Back to my game"])
}

// The last move before a result. The games come first, since loading one doesn't leave a puzzle.
table Finish    | horse: Str? | button: Str             | heading: Str {
  winning_bolt  | "Dot"       | "Bolt"                  | "Hooray for the children!"
  losing_shift  | "Maple"     | "Shift outward"         | "Hooray for the children!"
  drawing_brake | none        | "Brake the inner ring"  | "It's a draw!"
  solving_brake | none        | "Brake the middle ring" | "Solved!"
  failing_brake | none        | "Brake the inner ring"  | "Not this time."
  failing_shift | "Maple"     | "Shift inward"          | "Not this time."
  failing_bolt  | "Pip"       | "Bolt"                  | "Not this time."
}

// Plays to a result, and returns where the moves were at the last turn.
fn play_to(tab: BrowserTab, finish: Finish, has_touch: Bool) -> List<BoundingBox> {
  meadow = puzzle_at(14).meadow
  two_home = puzzle_at(14).opening + [Move.bolt(:pip)]
  match finish {
    :winning_bolt => load_game(tab, two_home + [:brake(:inner)], Setup { meadow })
    :losing_shift => load_game(tab, two_home, Setup { meadow, page_side: :children })
    :drawing_brake => load_game(tab, braking_for(49)[..97])
    :solving_brake | :failing_brake | :failing_shift => pick_puzzle(tab, 7)
    :failing_bolt => pick_puzzle(tab, 1)
  }

  if finish.horse is some(horse) { tab.click(horse) }
  places = places_of_moves(tab)
  if has_touch { tab.tap(finish.button) } else { tab.click(finish.button) }
  let_it_play(tab)
  expect result_lines(tab)[0] == finish.heading
  places
}

test "a result has no button where a move's was, and leaves the board, the score and Undo in view" {
  set_time_limit(120s)
  has_touch = each(false, true)
  tab = open_phone(has_touch)
  for finish in Finish.all {
    places = play_to(tab, finish, has_touch)
    expect_no_button_near(tab, places)
    for place in places {
      tap_again(tab, place)
      wait(1s)
    }

    for is_reloaded in [false, true] {
      if is_reloaded { tab.reload() }
      let_it_play(tab)
      expect result_lines(tab)[0] == finish.heading
      expect_play_to_fit(tab)
      covered = tab.bounding_box(css(".finale"))
      expect not tab.bounding_boxes(css("header, .stage, .scores, .latest, .undo"))
        .any(box => box.overlaps(covered))
    }
  }
}

test "however soon a second tap on the winning Bolt comes, the win can be seen and undone" {
  set_time_limit(120s)
  tab = open_phone(has_touch: true)
  tab.set_reduced_motion(each(true, false))
  load_game(tab, close_win[..10])
  tab.set_frame_rate(5)
  tab.tap("Dot")
  bolt = tab.bounding_box("Bolt")
  tab.tap("Bolt")
  for pause in [600ms, 5s] {
    wait(pause)
    tap_again(tab, bolt)
  }

  expect result_lines(tab) == ["Hooray for the children!", "3 gates to 2, in 6 rounds."]
  tab.tap("Undo")
  expect status(tab) == "Your move, children." and shown_round(tab) == 6
}

test "a new game begins with every gate and every move on the screen" {
  set_time_limit(120s)
  tab = open_phone(has_touch: true)
  start_game(tab, ["Two players"], meadow: 2)
  wait(1s)
  expect tab.count(css(".gateway")) == 5
  expect_on_phone(tab, [css(".gateway")])
  expect_play_to_fit(tab)
}

test "however a game or a puzzle is come to, it shows as on a first visit" {
  set_time_limit(120s)
  tab = open_phone(has_touch: true)
  finish = each(Finish.winning_bolt, Finish.solving_brake)
  ways_in: List<Text> = if finish == :winning_bolt {
    ["New game: Start", "This one again", "Another meadow", "Puzzles: 1. On your mark"]
  } else {
    [
      "Back to my game",
      "New game: Start",
      "Puzzles: 7. Hold your horses",
      "Try again",
      "Next puzzle",
    ]
  }

  for way_in in ways_in {
    _ = play_to(tab, finish, has_touch: true)

    // This leaves even the topmost button in reach, so that tapping it doesn't scroll back.
    tab.scroll_by(css(".stage"), 0.0, 7.0)
    wait(1s)
    expect tab.bounding_box(css("main")).y < 0.0
    for label in way_in.split_text(": ") { tab.tap(label) }
    wait(1s)
    expect result_lines(tab) == [] and tab.bounding_box(css("main")).y == 0.0
    expect_play_to_fit(tab)
  }
}
