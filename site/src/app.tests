import test_tabs { css, open_tab }

with test_tabs

test "the board has three rings, five open gates and eight horses" {
  tab = open_tab("/")
  expect tab.count(css(".ring")) == 3
  expect tab.count(css(".gateway.open")) == 5
  expect tab.count(css(".horse .side-children")) == 4
    and tab.count(css(".horse .side-parents")) == 4
}
