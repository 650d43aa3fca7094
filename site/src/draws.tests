// How the page warns of a draw, and ends a game in one.
import sim { always }
import test_tabs { BrowserTab, css, wait }
import ./driver {
  Reaction, click_move, let_it_play, open_after, open_for_two, result_lines, seen_twice,
  shown_round, shown_tip, status, take_turns,
}
import ./game { Move }
import ./herd { Side }
import ./record { Setup }
import ./samples { braking_for, standoff }

with test_tabs

fn expect_round(tab: BrowserTab, round: Int, is_repeat: Bool) {
  expect shown_round(tab) == round and result_lines(tab) == []
  expect tab.is_visible(seen_twice) == is_repeat
}

fn expect_draw(tab: BrowserTab, score: Str) {
  expect result_lines(tab) == ["It's a draw!", "The same position came up three times.", score]
}

fn play_moves(tab: BrowserTab, moves: [Move], first_repeat: Int) {
  for at, move in moves {
    round = at / 2 + 1
    expect_round(tab, round, is_repeat: round >= first_repeat)
    click_move(tab, move)
    let_it_play(tab)
  }
}

test "a game of nothing but brakes is drawn after 49 rounds, and a new one counts afresh" {
  set_time_limit(120s)
  tab = open_for_two()
  play_moves(tab, braking_for(49), first_repeat: 26)
  expect_draw(tab, "0 gates to 0, in 49 rounds.")
  expect shown_round(tab) == 49
  tab.click("This one again")
  play_moves(tab, braking_for(3), first_repeat: 26)
}

test "a standoff is drawn after 25 rounds" {
  set_time_limit(120s)
  tab = open_after([], Setup { meadow: 1366, page_side: none })
  play_moves(tab, standoff, first_repeat: 21)
  expect_draw(tab, "2 gates to 2, in 25 rounds.")
}

test "a draw outlasts a reload and can be undone, even in an old save that went on past it" {
  tab = open_after(braking_for(each(49, 60)))
  expect_draw(tab, "0 gates to 0, in 49 rounds.")
  tab.reload()
  expect_draw(tab, "0 gates to 0, in 49 rounds.")
  tab.click("Undo")
  expect_round(tab, 49, is_repeat: true)
  expect status(tab) == "Your move, parents."
  take_turns(tab, ["Brake the outer ring"])
  expect_round(tab, 50, is_repeat: false)
  take_turns(tab, ["Undo", "Brake the inner ring"])
  expect_draw(tab, "0 gates to 0, in 49 rounds.")
}

test "a position that was undone no longer counts, and a reload doesn't count it again" {
  tab = open_after(braking_for(25))
  for _ in 0..3 {
    tab.click("Undo")
    expect_round(tab, 25, is_repeat: false)
    take_turns(tab, ["Brake the inner ring"])
    expect_round(tab, 26, is_repeat: true)
  }

  tab.reload()
  expect_round(tab, 26, is_repeat: true)
}

test "Undo or a reload while the drawing move is shown agrees with watching it" {
  set_time_limit(120s)
  tab = open_after(braking_for(49)[..97])
  tab.set_frame_rate(5)
  tab.click("Brake the inner ring")
  wait(each(200ms, 1s))
  reaction = each(Reaction.all)
  if reaction == :reload { tab.reload() }
  if reaction == :undo { tab.click("Undo") }
  let_it_play(tab)
  if reaction == :undo {
    expect_round(tab, 49, is_repeat: true)
  } else {
    expect_draw(tab, "0 gates to 0, in 49 rounds.")
  }
}

test "the page stops at a draw from either side, and Undo gives the person their move again" {
  person = each(Side.all)
  last = standoff.size - 2 + Int(person)
  tab = open_after(standoff[..last], Setup {
    meadow: 1366,
    page_side: person.other(),
    skill: :lively,
  })

  click_move(tab, standoff[last])
  let_it_play(tab)
  expect_draw(tab, "2 gates to 2, in 25 rounds.")
  take_turns(tab, ["Undo"])
  expect_round(tab, 25, is_repeat: true)
  expect status(tab) == "Your move, {person.name}."
}

test "a draw has no confetti, takes no move or hint, and offers this meadow or another" {
  tab = open_after(braking_for(49))
  expect status(tab) == "It's a draw!" and shown_tip(tab) == "That was the last gallop."
  expect tab.count(css(".confetti, .choosable, .tile:not([disabled])")) == 0
  expect tab.is_disabled("Hint") and not tab.is_visible(seen_twice)
  shown = tab.screen()
  for key in ["1", "b", "s", "d", "h"] { tab.press(key) }
  expect tab.screen() == shown

  offer = each("This one again", "Another meadow")
  tab.click(offer)
  expect tab.is_visible("Meadow 1, for two players") == (offer == "This one again")
  expect result_lines(tab) == [] and status(tab) == "Your move, children."
}

test "the word of a repeat stays all through its round, beside the tip" {
  set_time_limit(120s)
  tab = open_after(braking_for(25))
  expect shown_tip(tab) == "Look out! Duke will be on the Star mark next round."
  always(
    () => tab.is_visible(seen_twice),
    () => {
      tab.click("Pip")
      tab.click("Hint")
      take_turns(tab, ["Brake the outer ring"])
      tab.click("Brake the outer ring")
      wait(1s)
    },
  )

  expect status(tab) == "The rings turn…"
  wait(2s)
  expect shown_round(tab) == 27 and not tab.is_visible(seen_twice)
}
