import test_tabs { BrowserTab, css, open_tab, wait }
import ./driver { let_it_play, open_puzzle, pick_puzzle, solve_puzzle_3, take_turns }

with test_tabs

fn star_won(tab: BrowserTab) -> Text { tab.texts(css(".finale .star")).join("") }

// The book's count, and then each puzzle that has a star, with its star.
fn book_says(tab: BrowserTab) -> List<Text> {
  tab.click("Puzzles")
  var lines = tab.texts(css(".cover p"))
  titles = tab.texts(css(".entry b"))
  for at, star in tab.texts(css(".entry small")) {
    if star != "No star yet" { lines.push("{titles[at]}: {star}") }
  }

  tab.click("Close")
  lines
}

test "the book has three chapters of six, and no stars at first" {
  tab = open_tab("/")
  expect book_says(tab) == ["0 of 18 solved"]
  tab.click("Puzzles")
  expect tab.texts(css(".book h3")) == ["Get a horse home", "Keep them out", "Win the game"]
  expect tab.count(css(".book section:nth-of-type({each(1..=3)}) .entry")) == 6
}

test "a failure earns nothing, help makes it silver, and gold is kept once it's won" {
  set_time_limit(120s)
  tab = open_puzzle(3)
  take_turns(tab, ["Brake the inner ring", "Hint", "Comet: Bolt"])
  expect star_won(tab) == "" and book_says(tab) == ["0 of 18 solved"]
  take_turns(tab, ["Undo", "Undo"])
  tab.reload()
  solve_puzzle_3(tab)
  expect star_won(tab) == "Silver star"
  expect book_says(tab) == ["1 of 18 solved", "3. Two chances: Silver star"]

  tab.click("Try again")
  solve_puzzle_3(tab)
  expect star_won(tab) == "Gold star"
  expect book_says(tab) == ["1 of 18 solved", "3. Two chances: Gold star"]

  take_turns(tab, ["Try again", "Hint: Shift outward", "Hint: Bolt"])
  expect star_won(tab) == "Silver star"
  expect book_says(tab) == ["1 of 18 solved", "3. Two chances: Gold star"]
}

test "a Hint alone or an Undo alone is help, through a reload, until the puzzle is picked again" {
  tab = open_puzzle(7)
  take_turns(tab, [each("Hint", "Brake the inner ring: Undo")])
  tab.reload()
  is_picked_again = each(false, true)
  if is_picked_again { pick_puzzle(tab, 7) }
  take_turns(tab, ["Brake the middle ring"])
  expect star_won(tab) == if is_picked_again { "Gold star" } else { "Silver star" }
}

test "the keys for Undo and Hint aren't help while their buttons are off" {
  tab = open_puzzle(7)
  for key in ["u", "s", "h"] { tab.press(key) }
  let_it_play(tab)
  tab.press("h")
  expect star_won(tab) == "Gold star"
}

test "undoing a solution keeps its star" {
  tab = open_puzzle(7)
  take_turns(tab, ["Brake the middle ring", "Undo", "Brake the middle ring"])
  expect star_won(tab) == "Silver star"
  expect book_says(tab) == ["1 of 18 solved", "7. Hold your horses: Gold star"]
}

test "a star is kept if the tab is closed during the gallop that earns it" {
  tab = open_puzzle(1)
  for label in ["Comet", "Bolt"] { tab.click(label) }
  wait(300ms)
  tab.close()
  expect book_says(open_tab("/")) == ["1 of 18 solved", "1. On your mark: Gold star"]
}

test "there's no star for leaving before the page has answered" {
  tab = open_puzzle(7)
  take_turns(tab, ["Brake the middle ring: Back to my game"])
  expect book_says(tab) == ["0 of 18 solved"]
}

test "a reload saves a star that missed the disk, and one that can't be saved still shows" {
  tab = open_puzzle(1)
  take_turns(tab, ["Comet: Bolt"])
  tab.store_file("stars/1-gold", none)
  tab.reload()
  expect book_says(open_tab("/")) == ["1 of 18 solved", "1. On your mark: Gold star"]
  tab.set_storage_full(true)
  pick_puzzle(tab, 7)
  take_turns(tab, ["Brake the middle ring"])
  expect book_says(tab)[0] == "2 of 18 solved" and tab.has_text(css("body"), "couldn't be saved")
}

test "tabs share their stars, and one's silver doesn't lower another's gold" {
  set_time_limit(120s)
  (first, second) = (open_puzzle(3), open_puzzle(7))
  solve_puzzle_3(first)
  take_turns(second, ["Brake the middle ring"])
  pick_puzzle(second, 3)
  take_turns(second, ["Hint: Shift outward", "Hint: Bolt"])
  for tab in [first, second, open_tab("/")] {
    expect book_says(tab)
      == ["2 of 18 solved", "3. Two chances: Gold star", "7. Hold your horses: Gold star"]
  }
}

test "three tabs that earn stars at the same moment lose none" {
  set_time_limit(120s)
  tabs = [open_puzzle(1), open_puzzle(1), open_puzzle(13)]
  for at, label in ["Comet", "Hint", "Hint"] { tabs[at].click(label) }
  for tab in tabs { tab.click("Bolt") }
  for tab in tabs { let_it_play(tab) }
  for tab in tabs {
    expect book_says(tab)
      == ["2 of 18 solved", "1. On your mark: Gold star", "13. The last gate: Silver star"]
  }
}
