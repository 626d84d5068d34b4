import test_tabs { css, open_tab, wait }

with test_tabs

test "the page opens with marks on the tape, and they travel" {
  tab = open_tab("/")
  wait(100ms)
  expect tab.count(css("#deck .marks path")) > 5
  before = tab.attribute(css("#deck .marks path:first-child"), "d")
  wait(100ms)
  expect tab.attribute(css("#deck .marks path:first-child"), "d") != before
}
