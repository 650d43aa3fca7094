import sim { always }
import test_tabs { BrowserTab, css, open_tab, role, wait }
import ./driver {
  latest_moves, let_it_play, open_after, open_for_two, open_puzzle, position, result_lines,
  seen_twice, shown_tip, start_game, status, take_turns, whole_game,
}
import ./record { Setup }
import ./samples { braking_for }

with test_tabs

test "the board has three rings, five open gates and eight horses" {
  tab = open_tab("/")
  expect tab.count(css(".ring")) == 3
  expect tab.count(css(".gateway.open")) == 5
  expect tab.count(css(".horse .side-children")) == 4
    and tab.count(css(".horse .side-parents")) == 4
}

test "each mark is drawn on its stall, with a lane to its gate" {
  tab = open_tab("/")
  expect tab.count(css(".mark")) == 5
  expect position(tab, ".gate-sun .mark") == (138, 80)
  expect tab.attribute(css(".gate-heart .lane"), "d") == "M0.0 214.0L440.0 214.0"
}

test "the buttons say what lies ahead" {
  tab = open_tab("/")
  expect tab.texts(css(".mount small")) == ["Clover in 4", "No mark", "No mark", "No mark"]
  expect tab.texts(css(".brake small")) == ["↻ 2 a round", "↺ 3 a round", "↺ 1 a round"]
  tab.click("Toffee")
  expect tab.texts(css(".moves small")) == ["No ring there", "Moon in 1", "Falls short"]
  expect tab.is_disabled("Shift inward") and not tab.is_disabled("Shift outward")
  tab.click("Toffee")
  expect tab.count(css(".moves button")) == 0
}

test "the rings turn once both sides have moved, apart from one that's braked" {
  tab = open_for_two()
  take_turns(tab, ["Dot: Shift outward"])
  expect status(tab) == "Your move, parents." and position(tab, ".horse-dot") == (214, 0)
  take_turns(tab, ["Brake the inner ring"])
  expect position(tab, ".horse-dot") == (185, -107)
  expect position(tab, ".horse-maple") == (0, 160)
  expect position(tab, ".horse-toffee") == (91, -53)
  expect latest_moves(tab) == ["Dot shifted outward.", "The parents braked the inner ring."]
  expect tab.texts(css(".round b")) == ["2"] and tab.is_disabled("Brake the inner ring")
}

test "a whole game, with the sound on" {
  set_time_limit(120s)
  tab = open_for_two()
  tab.click("Sound")
  expect tab.attribute("Sound", "aria-pressed") == "true"
  take_turns(tab, whole_game[..3])
  expect tab.is_visible(role(:img, "Children: 1 of 3"))
    and tab.is_visible(role(:img, "Parents: 0 of 3"))
  expect tab.count(css(".score.side-children .rosette.gate-moon")) == 1
  expect tab.count(css(".gate-moon .mark")) == 0 and tab.count(css(".gate-moon.open")) == 0

  take_turns(tab, whole_game[3..])
  expect status(tab) == "The children win!"
  expect tab.is_visible(role(:img, "Children: 3 of 3"))
    and tab.is_visible(role(:img, "Parents: 2 of 3"))
  expect latest_moves(tab)
    == ["Velvet bolted through the Sun gate!", "Dot bolted through the Heart gate!"]
  expect tab.count(css(".tile:not([disabled])")) == 0
}

test "the finale gives the result, and offers this meadow or another" {
  tab = open_for_two()
  take_turns(tab, whole_game)
  expect tab.is_visible("Hooray for the children!") and tab.is_visible("3 gates to 2, in 6 rounds.")
  expect tab.count(css(".confetti")) == 1
  offer = each("This one again", "Another meadow")
  tab.click(offer)
  expect tab.is_visible("Meadow 1, for two players") == (offer == "This one again")
  expect tab.count(css(".finale")) == 0 and tab.count(css(".gateway.open")) == 5
}

test "the rules open and close" {
  tab = open_tab("/")
  tab.click("Rules")
  expect tab.has_text(css(".help"), "7 strides from the inner ring, 10 from the middle and 13 from")
  expect tab.has_text(css(".help"), "A position that comes up three times is a draw")
  expect tab.has_text(css(".help"), "a gold star, or a silver one if that try used Hint or Undo")
  expect tab.has_text(css(".help"), "its horses 3 and 4 begin on the middle ring")
  expect tab.has_text(css(".help"), "If that stall is taken, the horse stays on the inner ring.")
  tab.click("Let's ride")
  expect tab.count(css(".help")) == 0
}

test "the tip tells of a chance or a threat" {
  tab = open_for_two()
  var tips = List<Text>()
  for turn in whole_game[..5] {
    tips += tab.texts(css(".moves p"))
    take_turns(tab, [turn])
  }

  expect tips == [
    "Steer a horse onto a colored mark, then bolt through that mark's gate.",
    "Look out! Toffee will be on the Moon mark next round.",
    "Toffee is on a mark, with a clear run. Pick Toffee, and bolt!",
    "Steer a horse onto a colored mark, then bolt through that mark's gate.",
    "Look out! Duke is on the Star mark.",
  ]
}

test "the children are warned of a grazing horse that's due back on a mark" {
  tab = open_after([:brake(:middle), :brake(:outer), :brake(:inner), :bolt(:duke), :brake(:middle)])
  take_turns(tab, ["Brake the outer ring"])
  expect shown_tip(tab) == "Look out! Duke will be back on the Star mark next round."
}

test "the parents are warned too, and a brake brings the horse back short of the mark" {
  tab = open_after([
    :brake(:inner), :brake(:inner),
    :bolt(:pip), :brake(:middle),
    :shift(:dot, :outward), :brake(:inner),
    :brake(:middle),
  ])
  expect shown_tip(tab) == "Look out! Pip will be back on the Clover mark next round."
  take_turns(tab, ["Brake the outer ring"])
  expect tab.attribute("Pip", "aria-description") == "On the outer ring at 1 o'clock. Clover in 1"
  expect tab.texts(css(".mount small"))[0] == "Clover in 1"
}

test "there's no warning of a seat that's due on a mark with another horse in it" {
  tab = open_after([
    :shift(:comet, :outward), :shift(:major, :outward),
    :bolt(:pip), :brake(:inner),
    :bolt(:dot), :shift(:major, :outward),
    :brake(:middle),
  ])
  expect status(tab) == "Your move, parents." and tab.texts(css(".round b")) == ["4"]
  expect shown_tip(tab) == "Steer a horse onto a colored mark, then bolt through that mark's gate."
}

test "on a phone, the board and every move fit on the screen" {
  set_time_limit(120s)
  tab = open_tab("/")
  tab.resize(390, 800)
  tab.click("Pip")
  expect not tab.overflows_horizontally(css("html"))
  brake = tab.bounding_box("Brake the outer ring")
  expect tab.bounding_box(css(".stage")).y >= 0.0 and brake.y + brake.height <= 800.0
  expect brake.x + brake.width <= 390.0
}

test "random clicks and reloads don't break the page" {
  set_time_limit(120s)
  open_tab("/").run_random_steps(80)
}

test "the parents aren't told to move while the children's brake is still being shown" {
  tab = open_for_two()
  tab.click("Brake the inner ring")
  wait(200ms)
  expect tab.is_disabled("Duke") and status(tab) != "Your move, parents."
  wait(1s)
  expect tab.is_enabled("Duke") and status(tab) == "Your move, parents."
}

test "the page says \"Your move\" just when it would take one" {
  set_time_limit(120s)
  tab = open_tab("/")
  if each(false, true) { tab.set_reduced_motion(true) }
  start_game(tab, [each("Two players", "Children")])
  tab.set_frame_rate(5)
  for turn in ["3 o", "2 b", "a"] {
    for key in turn.split(' ') { tab.press(key) }
    expect tab.count(css(".choosable")) == 0
    for _ in 0..15 {
      can_move = tab.count(css(".choosable")) > 0
      expect status(tab).starts_with("Your move") == can_move
      if can_move { break }
      wait(400ms)
    }
  }
}

test "a draw has no confetti, takes no move or hint, and offers this meadow or another" {
  tab = open_after(braking_for(49))
  expect status(tab) == "It's a draw!" and shown_tip(tab) == "That was the last gallop."
  expect tab.count(css(".confetti, .choosable, .tile:not([disabled])")) == 0
  expect tab.is_disabled("Hint") and not tab.is_visible(seen_twice)
  shown = tab.screen()
  for key in ["1", "b", "s", "d", "h"] { tab.press(key) }
  expect tab.screen() == shown

  offer = each("This one again", "Another meadow")
  tab.click(offer)
  expect tab.is_visible("Meadow 1, for two players") == (offer == "This one again")
  expect result_lines(tab) == [] and status(tab) == "Your move, children."
}

test "the word of a repeat stays all through its round, beside the tip" {
  set_time_limit(120s)
  tab = open_after(braking_for(25))
  expect shown_tip(tab) == "Look out! Duke will be on the Star mark next round."
  always(
    () => tab.is_visible(seen_twice),
    () => {
      tab.click("Pip")
      tab.click("Hint")
      take_turns(tab, ["Brake the outer ring"])
      tab.click("Brake the outer ring")
      wait(1s)
    },
  )

  expect status(tab) == "The rings turn…"
  wait(2s)
  expect tab.texts(css(".round b")) == ["27"] and not tab.is_visible(seen_twice)
}

test "on a phone, the word of a repeat fits with the board, the score and every move" {
  set_time_limit(120s)
  tab = open_after(braking_for(25))
  tab.resize(each(320, 390), 800)
  expect not tab.overflows_horizontally(css("html"))
    and not tab.overflows_horizontally(css(".repeat"))
  (notice, brake) = (tab.bounding_box(css(".repeat")), tab.bounding_box("Brake the outer ring"))
  expect notice.y >= 0.0 and notice.y + notice.height <= tab.bounding_box(css(".scores")).y
  expect tab.bounding_box(css(".stage")).y >= 0.0 and brake.y + brake.height <= 800.0
}

fn expect_on_phone(tab: BrowserTab, targets: [Text]) {
  for target in targets {
    box = tab.bounding_box(target)
    expect box.x >= 0.0 and box.x + box.width <= 390.0
    expect box.y >= 0.0 and box.y + box.height <= 800.0
  }
}

test "on a phone, Undo and Hint show without scrolling, and the board's words can be read" {
  set_time_limit(120s)
  tab = if each(false, true) { open_puzzle(12) } else { open_tab("/") }
  tab.resize(390, 800)
  tab.click("Dot")
  expect_on_phone(tab, [
    css("h1"),
    css(".stage"),
    "Undo",
    "Hint",
    "Puzzles",
    "Brake the outer ring",
  ])

  // A line of 12-pixel text is about this tall.
  labels = tab.bounding_boxes(css(".stop text, .landing > text"))
  expect labels.size == 4 and labels.all(label => label.height >= 13.5)
}

test "on a phone, all of the form for a new game shows without scrolling" {
  set_time_limit(120s)
  tab = open_tab("/")
  tab.resize(390, 800)
  tab.click("New game")
  wait(1s)
  expect_on_phone(tab, [css("dialog h2"), "The parents", "Start"])
  (form, start) = (tab.bounding_box(css("dialog")), tab.bounding_box("Start"))
  expect start.y + start.height <= form.y + form.height
  expect not tab.overflows_horizontally(css("dialog"))
}

test "on a phone, a puzzle's goal and its longest words leave room for every move" {
  set_time_limit(120s)
  tab = open_puzzle(15)
  tab.resize(390, 800)
  take_turns(tab, ["Brake the outer ring", "Hint"])
  expect status(tab) == "It can't be done from here. Try Undo."
  expect_on_phone(tab, [css("h1"), css(".goal"), "Back to my game", "Brake the outer ring"])
}

test "on a phone, a result leaves the board, the score and Undo in view" {
  set_time_limit(120s)
  heading = each("Hooray for the children!", "It's a draw!", "Solved!", "Not this time.")
  tab = match heading {
    "Hooray for the children!" => open_after(
      puzzle_at(14).opening + [:bolt(:pip), :brake(:inner), :bolt(:dot)],
      Setup { meadow: puzzle_at(14).meadow },
    )
    "It's a draw!" => open_after(braking_for(49))
    else => open_puzzle(7)
  }

  tab.resize(390, 800)
  if heading == "Solved!" { tab.click("Brake the middle ring") }
  if heading == "Not this time." { tab.click("Brake the inner ring") }
  let_it_play(tab)
  expect result_lines(tab)[0] == heading
  kept: List<Text> = [css("header"), css(".stage"), css(".scores"), "Undo"]
  expect_on_phone(tab, kept + [css(".finale")])
  for target in kept {
    expect not tab.bounding_box(target).overlaps(tab.bounding_box(css(".finale")))
  }
}
