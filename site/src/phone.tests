import test_tabs { BrowserTab, css, wait }
import ./driver { open_phone, pick_puzzle }

with test_tabs

test "with a touch screen, all of Start and Cancel shows" {
  set_time_limit(120s)
  tab = open_phone()
  tab.tap("New game")
  wait(1s)
  form = tab.bounding_box(css("dialog"))
  for label in ["Start", "Cancel"] {
    button = tab.bounding_box(label)
    expect button.y + button.height <= form.y + form.height and button.height >= 44.0
  }
}

test "with a touch screen, all of each brake shows in every puzzle" {
  set_time_limit(120s)
  tab = open_phone()
  for number in 1..=18 {
    pick_puzzle(tab, number)
    for brake in tab.bounding_boxes(css(".brake")) {
      expect brake.y + brake.height <= 800.0 and brake.height >= 44.0
    }
  }
}
