import test_tabs { css, open_tab }

import ./playing { start }

with test_tabs

test "the meadow has every pair, month by month, in its family's color" {
  tab = open_tab("/")
  start(tab)
  var counts = List<Int>()
  for month in 0..8 {
    if month == 1 or month == 3 { tab.click("Release a pair") }
    counts.push(tab.count(css(".pair")))
    if month < 7 { tab.click("Next month") }
  }

  expect counts == [0, 1, 1, 3, 4, 7, 11, 18]
  expect tab.count(css(".pair.family-0")) == 13 and tab.count(css(".pair.family-1")) == 5
}
