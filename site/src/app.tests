import test_tabs { css, open_tab, role, wait }
import ./driver {
  described, latest_moves, let_it_play, open_after, open_for_two, position, result_lines,
  setup_line, shown_round, shown_tip, status, take_turns, whole_game,
}

with test_tabs

test "the board has three rings, five open gates and eight horses" {
  tab = open_tab("/")
  expect tab.count(css(".ring")) == 3
  expect tab.count(css(".gateway.open")) == 5
  expect tab.count(css(".horse .side-children")) == 4
    and tab.count(css(".horse .side-parents")) == 4
}

test "each mark is drawn on its stall, with a lane to its gate" {
  tab = open_tab("/")
  expect tab.count(css(".mark")) == 5
  expect position(tab, ".gate-sun .mark") == (138, 80)
  expect tab.attribute(css(".gate-heart .lane"), "d") == "M0.0 214.0L440.0 214.0"
}

test "the buttons say what lies ahead" {
  tab = open_tab("/")
  expect tab.texts(css(".mount small")) == ["Clover in 4", "No mark", "No mark", "No mark"]
  expect tab.texts(css(".brake small")) == ["↻ 2 a round", "↺ 3 a round", "↺ 1 a round"]
  tab.click("Toffee")
  expect tab.texts(css(".moves small")) == ["No ring there", "Moon in 1", "Falls short"]
  expect tab.is_disabled("Shift inward") and not tab.is_disabled("Shift outward")
  tab.click("Toffee")
  expect tab.count(css(".moves button")) == 0
}

test "README.md's example gets a first gate" {
  tab = open_tab("/")
  expect setup_line(tab) == "Meadow 1, against a sleepy page"
  tab.click("Toffee")
  expect described(tab, "Shift outward") == "Moon in 1"
  take_turns(tab, ["Shift outward"])
  expect latest_moves(tab).last() == "Maple shifted outward."
  expect described(tab, "Toffee").ends_with("Moon now!")
  take_turns(tab, ["Toffee: Bolt"])
  expect latest_moves(tab)[0] == "Toffee bolted through the Moon gate!"
}

test "the rings turn once both sides have moved, apart from one that's braked" {
  tab = open_for_two()
  take_turns(tab, ["Dot: Shift outward"])
  expect status(tab) == "Your move, parents." and position(tab, ".horse-dot") == (214, 0)
  take_turns(tab, ["Brake the inner ring"])
  expect position(tab, ".horse-dot") == (185, -107)
  expect position(tab, ".horse-maple") == (0, 160)
  expect position(tab, ".horse-toffee") == (91, -53)
  expect latest_moves(tab) == ["Dot shifted outward.", "The parents braked the inner ring."]
  expect shown_round(tab) == 2 and tab.is_disabled("Brake the inner ring")
}

test "a whole game, with the sound on" {
  set_time_limit(120s)
  tab = open_for_two()
  tab.click("Sound")
  expect tab.attribute("Sound", "aria-pressed") == "true"
  take_turns(tab, whole_game[..3])
  expect tab.is_visible(role(:img, "Children: 1 of 3"))
    and tab.is_visible(role(:img, "Parents: 0 of 3"))
  expect tab.count(css(".score.side-children .rosette.gate-moon")) == 1
  expect tab.count(css(".gate-moon .mark")) == 0 and tab.count(css(".gate-moon.open")) == 0

  take_turns(tab, whole_game[3..])
  expect status(tab) == "The children win!"
  expect tab.is_visible(role(:img, "Children: 3 of 3"))
    and tab.is_visible(role(:img, "Parents: 2 of 3"))
  expect latest_moves(tab)
    == ["Velvet bolted through the Sun gate!", "Dot bolted through the Heart gate!"]
  expect tab.count(css(".tile:not([disabled])")) == 0
}

test "the finale gives the result, and offers this meadow or another" {
  tab = open_for_two()
  take_turns(tab, whole_game)
  expect tab.is_visible("Hooray for the children!") and tab.is_visible("3 gates to 2, in 6 rounds.")
  expect tab.count(css(".confetti")) == 1
  offer = each("This one again", "Another meadow")
  tab.click(offer)
  expect tab.is_visible("Meadow 1, for two players") == (offer == "This one again")
  expect tab.count(css(".finale")) == 0 and tab.count(css(".gateway.open")) == 5
}

test "the rules open and close" {
  tab = open_tab("/")
  tab.click("Rules")
  expect tab.has_text(css(".help"), "7 strides from the inner ring, 10 from the middle and 13 from")
  expect tab.has_text(css(".help"), "A position that comes up three times is a draw")
  expect tab.has_text(css(".help"), "a gold star, or a silver one if that try used Hint or Undo")
  expect tab.has_text(css(".help"), "its horses 3 and 4 begin on the middle ring")
  expect tab.has_text(css(".help"), "If that stall is taken, the horse stays on the inner ring.")
  tab.click("Let's ride")
  expect tab.count(css(".help")) == 0
}

test "the tip tells of a chance or a threat" {
  tab = open_for_two()
  var tips = List<Text>()
  for turn in whole_game[..5] {
    tips += tab.texts(css(".moves p"))
    take_turns(tab, [turn])
  }

  expect tips == [
    "Steer a horse onto a colored mark, then bolt through that mark's gate.",
    "Look out! Toffee will be on the Moon mark next round.",
    "Toffee is on a mark, with a clear run. Pick Toffee, and bolt!",
    "Steer a horse onto a colored mark, then bolt through that mark's gate.",
    "Look out! Duke is on the Star mark.",
  ]
}

test "the children are warned of a grazing horse that's due back on a mark" {
  tab = open_after([:brake(:middle), :brake(:outer), :brake(:inner), :bolt(:duke), :brake(:middle)])
  take_turns(tab, ["Brake the outer ring"])
  expect shown_tip(tab) == "Look out! Duke will be back on the Star mark next round."
}

test "the parents are warned too, and a brake brings the horse back short of the mark" {
  tab = open_after([
    :brake(:inner), :brake(:inner),
    :bolt(:pip), :brake(:middle),
    :shift(:dot, :outward), :brake(:inner),
    :brake(:middle),
  ])
  expect shown_tip(tab) == "Look out! Pip will be back on the Clover mark next round."
  take_turns(tab, ["Brake the outer ring"])
  expect tab.attribute("Pip", "aria-description") == "On the outer ring at 1 o'clock. Clover in 1"
  expect tab.texts(css(".mount small"))[0] == "Clover in 1"
}

test "there's no warning of a seat that's due on a mark with another horse in it" {
  tab = open_after([
    :shift(:comet, :outward), :shift(:major, :outward),
    :bolt(:pip), :brake(:inner),
    :bolt(:dot), :shift(:major, :outward),
    :brake(:middle),
  ])
  expect status(tab) == "Your move, parents." and shown_round(tab) == 4
  expect shown_tip(tab) == "Steer a horse onto a colored mark, then bolt through that mark's gate."
}

test "random clicks and reloads don't break the page" {
  set_time_limit(120s)
  open_tab("/").run_random_steps(80)
}

test "a sleepy page beats children who only brake, and gets no confetti" {
  tab = open_tab("/")
  var answers = List<Text>()
  for round in 1..=6 {
    take_turns(tab, [if round % 2 == 1 { "Brake the inner ring" } else { "Brake the middle ring" }])
    answers.push(latest_moves(tab)[1])
  }

  expect answers == [
    "Maple shifted outward.",
    "Maple bolted through the Star gate!",
    "Major shifted outward.",
    "Velvet shifted outward.",
    "Duke bolted through the Heart gate!",
    "Major bolted through the Sun gate!",
  ]
  expect result_lines(tab) == ["Hooray for the parents!", "3 gates to 0, in 6 rounds."]
  expect tab.count(css(".confetti")) == 0
}

test "a line about the rings stands in for the latest moves while there are none" {
  line = "When both sides have moved, each ring turns one stall for each of its chevrons."
  tab = open_for_two()
  expect tab.texts(css(".latest")) == [line]
  tab.click("Brake the inner ring")
  expect not tab.is_visible(line)
  wait(200ms)
  expect status(tab) == "One moment…" and shown_tip(tab) == "Hold on tight!"
  let_it_play(tab)
  take_turns(tab, ["Brake the inner ring", "Undo"])
  expect not tab.is_visible(line)
  tab.click("Undo")
  expect tab.texts(css(".latest")) == [line]
}
