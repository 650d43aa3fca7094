import random
import test_tabs { BrowserTab, css, open_tab }
import ./carousel { Ring, Stall }
import ./driver {
  click_move, described, let_it_play, open_after, open_for_two, open_puzzle, position, take_turns,
  whole_game,
}
import ./deal { deal }
import ./pose { on_clock, stall_spot }
import ./record { Setup }
import ./samples { random_move }

with test_tabs

fn horses_read(tab: BrowserTab) -> List<Text> { tab.texts(css(".sr-only ul:first-of-type li")) }
fn marks_read(tab: BrowserTab) -> List<Text> { tab.texts(css(".sr-only ul:last-of-type li")) }

test "a first visit can be read in full" {
  tab = open_tab("/")
  expect horses_read(tab) == [
    "The children's Pip: On the outer ring at 4 o'clock. Clover in 4",
    "The children's Dot: On the middle ring at 3 o'clock. No mark",
    "The children's Toffee: On the inner ring at 2 o'clock. No mark",
    "The children's Comet: On the inner ring at 10 o'clock. No mark",
    "The parents' Duke: On the outer ring at 10 o'clock. Star in 2",
    "The parents' Maple: On the middle ring at 9 o'clock. No mark",
    "The parents' Major: On the inner ring at 8 o'clock. No mark",
    "The parents' Velvet: On the inner ring at 4 o'clock. No mark",
  ]
  expect marks_read(tab) == [
    "Sun mark: On the middle ring at 4 o'clock",
    "Heart mark: On the outer ring at 6 o'clock",
    "Moon mark: On the middle ring at 11 o'clock",
    "Clover mark: On the outer ring at 12 o'clock",
    "Star mark: On the outer ring at 8 o'clock",
  ]
}

test "the threat in puzzle 7 can be read" {
  tab = open_puzzle(7)
  expect horses_read(tab).has("The children's Comet: On the middle ring at 7 o'clock. Sun in 1")
  expect marks_read(tab).has("Sun mark: On the middle ring at 4 o'clock")
}

test "a grazing horse is read with its seat" {
  tab = open_after([:brake(:middle), :brake(:outer), :brake(:inner)])
  take_turns(tab, ["Duke: Bolt"])
  expect horses_read(tab)
    .has("The parents' Duke: In the meadow. Back in 2. Its seat is on the outer ring at 9 o'clock")
}

test "a gate that's shut has no mark to read" {
  tab = open_for_two()
  take_turns(tab, whole_game[..4])
  expect horses_read(tab).has("The children's Toffee: Through the Moon gate. Home")
  expect marks_read(tab).map(line => line.cut(' ').0) == ["Sun", "Heart", "Clover", "Star"]
}

test "the words can't be seen, and aren't announced" {
  set_time_limit(120s)
  tab = open_tab("/")
  box = tab.bounding_box(css("[aria-label='The board in words']"))
  expect box.width <= 1.0 and box.height <= 1.0
  unread = "[aria-live], [role=log], [role=status], [role=alert], [role=img], [aria-hidden]"
  expect tab.count(css(":is({unread}) ul, ul:is({unread}), ul :is({unread})")) == 0
}

// The line ends as in "the outer ring at 9 o'clock".
fn stall_in(line: Str) -> Stall {
  [.., ring, "ring", "at", hour, "o'clock"] = line.words().list() else panic("{line}")
  Stall { ring: Ring.from_name(ring) else never, hour: (hour.to_int() else never) % 12 }
}

test "all through a game, the words agree with the buttons and the picture" {
  set_time_limit(120s)
  meadow = each(2, 22, 1366)
  var rng = random.new(meadow)
  tab = open_after([], Setup { meadow, page_side: none })
  var game = deal(meadow)
  for _ in 0..16 {
    (horses, marks) = (horses_read(tab), marks_read(tab))
    for horse in (game.mover() else break).horses() {
      expect horses[Int(horse)].contains("{horse.title}: {described(tab, horse.title)}")
    }

    seats = horses.filter(line => line.contains("Its seat"))
    expect seats.size == tab.count(css(".seat")) and marks.size == tab.count(css(".mark"))
    for seat in seats.map(line => stall_in(line)) {
      spot = on_clock(F64(seat.hour) * 30.0, F64(seat.ring.radius))
      expect tab.count(css(".seat[transform='{spot.translation()}']")) > 0
    }

    for mark in marks {
      gate = mark.cut(' ').0.lower_ascii()
      spot = stall_spot(stall_in(mark))
      expect tab.count(css(".gate-{gate} .mark[transform='{spot.translation()}']")) == 1
    }

    move = random_move(game, edit rng)
    click_move(tab, move)
    let_it_play(tab)
    game = game.at_next_turn(move)
  }
}

test "a horse whose seat is taken is seen and read as waiting, until the seat is free" {
  tab = open_for_two()
  take_turns(tab, [
    "Comet: Shift outward", "Major: Shift outward",
    "Pip: Bolt", "Brake the inner ring",
    "Dot: Bolt", "Major: Shift outward",
    "Brake the middle ring", "Brake the middle ring",
  ])
  expect tab.texts(css(".pasture")) == ["waiting", "●"]
  expect position(tab, ".pasture:has(+ .seat + .pasture)") == position(tab, ".horse-pip")
  expect horses_read(tab).has(
    "The children's Pip: In the meadow. Seat taken. Its seat is on the outer ring at 12 o'clock"
  )

  take_turns(tab, ["Brake the inner ring", "Major: Bolt"])
  expect horses_read(tab).has("The parents' Major: Through the Clover gate. Home")
  expect described(tab, "Pip") == "On the outer ring at 11 o'clock. Star in 3"
}
