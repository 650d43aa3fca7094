import math { pi }
import test_tabs { BrowserTab, css, open_tab, wait }
import ./driver {
  latest_moves, let_it_play, open_for_two, position, shown_round, start_game, take_turns,
  whole_game,
}

with test_tabs

test "a horse is chosen and shifted on the board itself" {
  tab = open_for_two()
  tab.click(css(".horse-dot"))
  expect (position(tab, ".shift-inward"), position(tab, ".shift-outward")) == ((106, 0), (214, 0))
  expect [1, 2, 3].map(n => position(tab, ".stop[data-rounds='{n}']"))
    == [(0, -160), (-160, 0), (0, 160)]
  tab.click(css(".shift-inward"))
  expect latest_moves(tab) == ["Dot shifted inward."] and tab.count(css(".landing")) == 0
}

test "the other side's horse can't be chosen, and the ground lets go of one's own" {
  tab = open_for_two()
  tab.click(css(".horse-duke"))
  expect tab.count(css(".landing")) == 0
  tab.click(css(".horse-pip"))
  expect tab.count(css(".landing")) == 1 and tab.count(css(".shift")) == 1
  tab.click(css(".finial"))
  expect tab.count(css(".landing")) == 0
}

test "a bolt ends on its preview, in the meadow or through a gate" {
  set_time_limit(120s)
  (turns, name) = each((0, "Pip"), (0, "Dot"), (0, "Comet"), (2, "Toffee"), (5, "Duke"), (6, "Dot"))
  tab = open_for_two()
  take_turns(tab, whole_game[..turns])
  tab.click(name)
  shown = position(tab, ".landing")
  tab.click(css(".landing"))
  let_it_play(tab)
  expect position(tab, ".horse-{name.lower_ascii()}") == shown
}

test "a grazing horse counts down, while its seat rides on" {
  tab = open_for_two()
  tab.click("Toffee")
  expect tab.count(css(".hoofprint")) == 7 and position(tab, ".landing") == (231, 189)
  take_turns(tab, ["Bolt", "Brake the outer ring"])
  expect position(tab, ".pasture") == (231, 189) and tab.texts(css(".pasture")) == ["●●"]
  expect position(tab, ".seat") == (92, 53) and tab.is_disabled("Toffee")

  take_turns(tab, ["Brake the middle ring", "Brake the middle ring"])
  take_turns(tab, ["Brake the outer ring", "Brake the outer ring"])
  expect position(tab, ".horse-toffee") == (-91, 53) and tab.count(css(".pasture")) == 0
}

test "a gallop is seen on its way, and nobody can move until it's over" {
  tab = open_for_two()
  tab.click("Dot")
  tab.click("Bolt")
  wait(650ms)
  (x, y) = position(tab, ".horse-dot")
  expect x == 160 and -160 < y < -120
  expect tab.count(css(".tile:not([disabled])")) == 0 and tab.count(css(".choosable")) == 0
  wait(1s)
  expect position(tab, ".horse-dot") == (160, -280) and tab.count(css(".choosable")) == 4
}

test "resting on a move shows what it would do" {
  tab = open_for_two()
  tab.click("Toffee")
  tab.hover(css(each(".shift-outward", "[aria-label='Shift outward']")))
  expect position(tab, ".stop[data-rounds='1']") == position(tab, ".gate-moon .mark")
  tab.hover("Brake the middle ring")
  expect position(tab, ".stop[data-rounds='1']") == (91, 53)
  expect tab.count(css(".considered")) == 1 and tab.count(css(".ring-middle.considered")) == 1
}

test "for someone who wants less motion, a horse goes straight to where it ends" {
  tab = open_for_two()
  tab.set_reduced_motion(true)
  tab.click("Dot")
  tab.click("Bolt")
  expect position(tab, ".horse-dot") == (160, -280)
}

test "a ring's floor shows its rate, and turns by it unless it's braked" {
  tab = open_for_two()
  chevrons = ["inner", "middle", "outer"].map(ring => {
    tab.attribute(css(".ring-{ring} > g:last-child .chevrons"), "d") else ""
  })

  expect chevrons == [
    "M-7 -7l6 7l-6 7M1 -7l6 7l-6 7",
    "M-5 -7l-6 7l6 7M3 -7l-6 7l6 7M11 -7l-6 7l6 7",
    "M3 -7l-6 7l6 7",
  ]

  take_turns(tab, ["Brake the outer ring"])
  expect tab.count(css(".ring.held")) == 1 and tab.count(css(".ring.held.ring-outer")) == 1

  // This stops half way through the turn, when Toffee has gone from 2 o'clock to about 3.
  tab.set_frame_rate(60)
  tab.click("Brake the outer ring")
  wait(1140ms)
  expect floor_degrees(tab, "outer") == 0.0
  expect 27.0 < floor_degrees(tab, "inner") < 33.0 and -49.0 < floor_degrees(tab, "middle") < -41.0
  (x, y) = position(tab, ".horse-toffee")
  expect x == 106 and y.abs() <= 6
}

fn floor_degrees(tab: BrowserTab, ring: Str) -> F64 {
  transform = tab.attribute(css(".ring.ring-{ring}"), "transform") else ""
  transform.strip_prefix("rotate(")?.strip_suffix(")")?.to_float() else panic("{transform}")
}

test "a preview has a hoofprint for each stride, and leads through the gate to its pen" {
  tab = open_for_two()
  tab.click("Dot")
  for stride in 1..=7 {
    expect tab.count(css(".hoofprint[transform^='translate(160.0 {-40 * stride}.0)']")) == 1
  }

  take_turns(tab, whole_game[..2])
  tab.click("Toffee")
  expect tab.attribute(css(".track"), "d") == "M-80.0 -138.0L-391.0 42.0L-423.0 60.0L-462.8 56.0"
  expect position(tab, ".landing") == (-463, 56) and position(tab, ".gate-moon .sign") == (-463, 56)
}

test "the floors and an empty seat stand still while the parents' brake is shown" {
  tab = open_for_two()
  take_turns(tab, ["Toffee: Bolt"])
  tab.set_frame_rate(60)
  tab.click("Brake the outer ring")
  wait(450ms)
  expect floor_degrees(tab, "inner") == 0.0 and position(tab, ".seat") == (92, -53)
}

// How far something is from the middle of a stall on this ring's floor, in degrees.
fn slip(tab: BrowserTab, selector: Str, ring: Str) -> F64 {
  (x, y) = position(tab, selector)
  stalls = (F64(x).atan2(F64(-y)) * 180.0 / pi - floor_degrees(tab, ring)) / 30.0
  (stalls - stalls.round()).abs() * 30.0
}

test "whatever the two moves are, no floor ever slides under a horse or an empty seat" {
  set_time_limit(120s)
  first = each("Toffee: Shift outward", "Toffee: Bolt", "Brake the inner ring")
  second = each("Velvet: Shift outward", "Velvet: Bolt", "Brake the outer ring")
  tab = open_for_two()
  tab.set_frame_rate(10)
  for turn in [first, second] {
    for label in turn.split_text(": ") { tab.click(label) }
    for _ in 0..30 {
      wait(100ms)
      expect slip(tab, ".horse-comet", "inner") < 1.0
      expect slip(tab, ".horse-dot", "middle") < 1.0
      expect slip(tab, ".horse-pip", "outer") < 1.0
      if tab.count(css(".seat.side-children")) == 1 {
        expect slip(tab, ".seat.side-children", "inner") < 1.0
      }
    }
  }

  expect shown_round(tab) == 2
}

test "the word Bolt can be clicked where it overlaps a grazing horse" {
  set_time_limit(120s)
  tab = open_tab("/")
  start_game(tab, ["Two players"], meadow: 320)
  take_turns(tab, ["Dot: Bolt"])
  tab.click("Duke")
  tab.point_at(css(".stage > svg"), -239.0, -345.0)
  tab.pointer_down()
  tab.pointer_up()
  expect latest_moves(tab).last() == "Duke bolted, and stopped at the fence."
}

// In SVG, whatever comes later is on top.
test "no horse is drawn over a move that can be clicked" {
  tab = open_for_two()
  tab.click("Dot")
  for target in [".landing", ".shift-inward", ".shift-outward"] {
    expect tab.count(css(".horse ~ {target}")) == 1 and tab.count(css("{target} ~ .horse")) == 0
  }
}
