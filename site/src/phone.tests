import test_tabs { BoundingBox, BrowserTab, css, wait }
import ./book { Puzzle, puzzle_at }
import ./driver {
  let_it_play, load_game, open_phone, pick_puzzle, result_lines, shown_round, start_game, status,
  take_turns, whole_game,
}
import ./record { Setup }
import ./samples { braking_for }

with test_tabs

// Buttons and their words are larger with a touch screen.
fn open_either_phone() -> BrowserTab { open_phone(has_touch: each(false, true)) }

fn expect_on_phone(tab: BrowserTab, targets: [Text]) {
  for box in targets.flat_map(target => tab.bounding_boxes(target)) {
    expect box.x >= 0.0 and box.x + box.width <= 390.0
    expect box.y >= 0.0 and box.y + box.height <= 800.0
  }
}

fn expect_play_to_fit(tab: BrowserTab) {
  expect_on_phone(tab, [css("header, .stage, .corner, .scores, .tile, .finale")])
}

// Where the buttons for shifts, bolts and brakes are.
fn places_of_moves(tab: BrowserTab) -> List<BoundingBox> {
  tab.bounding_boxes(css(".moves, .brake"))
}

// A browser gives a tap to a button that's close by, so it isn't enough that none overlaps.
fn expect_no_button_near(tab: BrowserTab, places: [BoundingBox]) {
  for button in tab.bounding_boxes(css("button:enabled")) {
    reach = BoundingBox { ..button, y: button.y - 20.0, height: button.height + 40.0 }
    expect not places.any(place => place.overlaps(reach))
  }
}

fn expect_dialog_to_fit(tab: BrowserTab) {
  wait(1s)
  expect_on_phone(tab, [css("dialog")])
  frame = tab.bounding_box(css("dialog"))
  for box in tab.bounding_boxes(css("dialog h2, dialog button")) {
    expect box.y >= frame.y and box.y + box.height <= frame.y + frame.height
  }
}

test "with a touch screen, all of Start and Cancel shows" {
  set_time_limit(120s)
  tab = open_phone()
  tab.tap("New game")
  wait(1s)
  form = tab.bounding_box(css("dialog"))
  for label in ["Start", "Cancel"] {
    button = tab.bounding_box(label)
    expect button.y + button.height <= form.y + form.height and button.height >= 44.0
  }
}

test "with a touch screen, all of each brake shows in every puzzle" {
  set_time_limit(120s)
  tab = open_phone()
  for number in 1..=18 {
    pick_puzzle(tab, number)
    for brake in tab.bounding_boxes(css(".brake")) {
      expect brake.y + brake.height <= 800.0 and brake.height >= 44.0
    }
  }
}

test "on a phone, the board and every move fit on the screen" {
  set_time_limit(120s)
  tab = open_either_phone()
  tab.click("Pip")
  expect not tab.overflows_horizontally(css("html"))
  brake = tab.bounding_box("Brake the outer ring")
  expect tab.bounding_box(css(".stage")).y >= 0.0 and brake.y + brake.height <= 800.0
  expect brake.x + brake.width <= 390.0
}

test "on a phone, the word of a repeat fits with the board, the score and every move" {
  set_time_limit(120s)
  (width, has_touch) = each((320, false), (390, false), (390, true))
  tab = open_phone(has_touch)
  load_game(tab, braking_for(25))
  tab.resize(width, 800)
  expect not tab.overflows_horizontally(css("html"))
    and not tab.overflows_horizontally(css(".repeat"))
  (notice, brake) = (tab.bounding_box(css(".repeat")), tab.bounding_box("Brake the outer ring"))
  expect notice.y >= 0.0 and notice.y + notice.height <= tab.bounding_box(css(".scores")).y
  expect tab.bounding_box(css(".stage")).y >= 0.0 and brake.y + brake.height <= 800.0
}

test "on a phone, Undo and Hint show without scrolling, and the board's words can be read" {
  set_time_limit(120s)
  tab = open_either_phone()
  if each(false, true) { pick_puzzle(tab, 12) }
  tab.click("Dot")
  expect_on_phone(tab, [
    css("h1"),
    css(".stage"),
    "Undo",
    "Hint",
    "Puzzles",
    "Brake the outer ring",
  ])

  // A line of 12-pixel text is about this tall.
  labels = tab.bounding_boxes(css(".stop text, .landing > text"))
  expect labels.size == 4 and labels.all(label => label.height >= 13.5)
}

test "on a phone, all of the form for a new game shows without scrolling" {
  set_time_limit(120s)
  tab = open_either_phone()
  tab.click("New game")
  wait(1s)
  expect_on_phone(tab, [css("dialog h2"), "The parents", "Start"])
  (form, start) = (tab.bounding_box(css("dialog")), tab.bounding_box("Start"))
  expect start.y + start.height <= form.y + form.height
  expect not tab.overflows_horizontally(css("dialog"))
}

test "on a phone, a puzzle's goal and its longest words leave room for every move" {
  set_time_limit(120s)
  tab = open_either_phone()
  pick_puzzle(tab, 15)
  take_turns(tab, ["Brake the outer ring", "Hint"])
  expect status(tab) == "It can't be done from here. Try Undo."
  expect_on_phone(tab, [css("h1"), css(".goal"), "Back to my game", "Brake the outer ring"])
}

test "on a phone, a result leaves the board, the score and Undo in view" {
  set_time_limit(120s)
  heading = each("Hooray for the children!", "It's a draw!", "Solved!", "Not this time.")
  tab = open_either_phone()
  match heading {
    "Hooray for the children!" => load_game(
      tab,
      puzzle_at(14).opening + [:bolt(:pip), :brake(:inner), :bolt(:dot)],
      Setup { meadow: puzzle_at(14).meadow },
    )
    "It's a draw!" => load_game(tab, braking_for(49))
    else => pick_puzzle(tab, 7)
  }

  if heading == "Solved!" { tab.click("Brake the middle ring") }
  if heading == "Not this time." { tab.click("Brake the inner ring") }
  let_it_play(tab)
  expect result_lines(tab)[0] == heading
  kept: List<Text> = [css("header"), css(".stage"), css(".scores"), "Undo"]
  expect_on_phone(tab, kept + [css(".finale")])
  for target in kept {
    expect not tab.bounding_box(target).overlaps(tab.bounding_box(css(".finale")))
  }
}

test "on a phone, each puzzle fits from its start to its result, and so does the book" {
  set_time_limit(240s)
  tab = open_either_phone()
  for number in 1..=18 {
    tab.click("Puzzles")
    expect_dialog_to_fit(tab)
    tab.click(css(".book button[aria-label^='{number}. ']"))
    var places = List<BoundingBox>()
    for _ in 0..puzzle_at(number).moves {
      expect_play_to_fit(tab)
      tab.click("Hint")
      places += places_of_moves(tab)
      expect_play_to_fit(tab)
      tab.click(css(".hinted"))
      let_it_play(tab)
    }

    expect status(tab) == "Solved!"
    expect_play_to_fit(tab)
    expect_no_button_near(tab, places)
  }

  tab.click("Puzzles")
  expect tab.is_visible("18 of 18 solved")
  expect_dialog_to_fit(tab)
}

test "on a phone, a whole game fits at every step, and so does the form for the next" {
  set_time_limit(120s)
  tab = open_either_phone()
  load_game(tab, [])
  for turn in whole_game {
    for label in turn.split_text(": ") {
      tab.click(label)
      expect_play_to_fit(tab)
    }

    let_it_play(tab)
    expect_play_to_fit(tab)
  }

  tab.click("New game")
  expect_dialog_to_fit(tab)
}

// Taps the middle of where something was, whatever is there now.
fn tap_again(tab: BrowserTab, box: BoundingBox) {
  page = tab.bounding_box(css("main"))
  tab.finger_down(css("main"), box.x + box.width / 2.0 - page.x, box.y + box.height / 2.0 - page.y)
  tab.finger_up()
}

test "a second tap on the winning Bolt leaves the win to be seen and undone" {
  set_time_limit(120s)
  tab = open_phone()
  tab.set_reduced_motion(each(true, false))
  load_game(tab, [])
  take_turns(tab, whole_game[..10])
  tab.tap("Dot")
  bolt = tab.bounding_box("Bolt")
  tab.tap("Bolt")
  for pause in [600ms, 5s] {
    wait(pause)
    tap_again(tab, bolt)
  }

  expect result_lines(tab) == ["Hooray for the children!", "3 gates to 2, in 6 rounds."]
  tab.tap("Undo")
  expect status(tab) == "Your move, children." and shown_round(tab) == 6
}

test "a second tap on Bolt leaves a puzzle's result showing" {
  set_time_limit(120s)
  tab = open_phone()
  pick_puzzle(tab, 1)
  tab.tap("Pip")
  bolt = tab.bounding_box("Bolt")
  tab.tap("Bolt")
  let_it_play(tab)
  tap_again(tab, bolt)
  expect result_lines(tab) == ["Not this time."]
}

type Finish = winning_bolt | losing_shift | drawing_brake | solving_brake | failing_shift

// Brings the page to the turn before a result, and gives that turn and the result's heading.
fn lead_up_to(tab: BrowserTab, finish: Finish) -> (Text, Text) {
  Puzzle { meadow, opening, .. } = puzzle_at(14)
  match finish {
    :winning_bolt => {
      load_game(tab, opening + [:bolt(:pip), :brake(:inner)], Setup { meadow })
      ("Dot: Bolt", "Hooray for the children!")
    }
    :losing_shift => {
      load_game(tab, opening + [:bolt(:pip)], Setup { meadow, page_side: :children })
      ("Maple: Shift outward", "Hooray for the children!")
    }
    :drawing_brake => {
      load_game(tab, braking_for(49)[..97])
      ("Brake the inner ring", "It's a draw!")
    }
    :solving_brake => {
      pick_puzzle(tab, 7)
      ("Brake the middle ring", "Solved!")
    }
    :failing_shift => {
      pick_puzzle(tab, 7)
      ("Maple: Shift inward", "Not this time.")
    }
  }
}

test "whatever the result, it has no button where a move's was, and stays through taps there" {
  set_time_limit(120s)
  tab = open_either_phone()
  (turn, heading) = lead_up_to(tab, each(Finish.all))
  places = places_of_moves(tab)
  take_turns(tab, [turn])
  expect result_lines(tab)[0] == heading
  expect_no_button_near(tab, places)
  for place in places {
    tap_again(tab, place)
    wait(1s)
  }

  expect result_lines(tab)[0] == heading
}

test "a new game begins with every gate and every move on the screen" {
  set_time_limit(120s)
  tab = open_phone()
  start_game(tab, ["Two players"], meadow: 2)
  wait(1s)
  expect tab.count(css(".gateway")) == 5
  expect_on_phone(tab, [css(".gateway"), "Puzzles", css(".brake")])
}

test "however a game or a puzzle is come to, it shows as on a first visit" {
  set_time_limit(120s)
  tab = open_phone()
  (finish, way_in) = each(
    (Finish.winning_bolt, "New game: Start"),
    (Finish.winning_bolt, "This one again"),
    (Finish.winning_bolt, "Another meadow"),
    (Finish.winning_bolt, "Puzzles: 1. On your mark"),
    (Finish.solving_brake, "New game: Start"),
    (Finish.solving_brake, "Puzzles: 7. Hold your horses"),
    (Finish.solving_brake, "Try again"),
    (Finish.solving_brake, "Next puzzle"),
    (Finish.solving_brake, "Back to my game"),
  )
  take_turns(tab, [lead_up_to(tab, finish).0])

  // This leaves even the topmost button in reach, so that tapping it doesn't scroll back.
  tab.scroll_by(css(".stage"), 0.0, 7.0)
  wait(1s)
  expect tab.bounding_box(css("main")).y < 0.0
  for label in way_in.split_text(": ") { tab.tap(label) }
  wait(1s)
  expect result_lines(tab) == [] and tab.bounding_box(css("main")).y == 0.0
  expect_play_to_fit(tab)
}
