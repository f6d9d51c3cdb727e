import test_tabs { css, wait }

import ./playing { click_month, go_to_fair, open_game, start, text_of }

with test_tabs

test "on a small phone, a press that just misses the last month keeps the parade and the plan" {
  tab = open_game()
  tab.resize(320, 568)
  go_to_fair(tab, 3)
  click_month(tab, 13)
  start(tab)
  for month in 0..13 {
    if month is 0 | 3 | 7 { tab.press("space") }
    tab.press("right")
  }

  tab.hover("Release a pair")
  wait(3200ms)
  expect text_of(tab, ".result h2") == "1 pair short"
  tab.pointer_down()
  tab.pointer_up()
  expect text_of(tab, ".month[aria-pressed=true] .name") == "Oct"
  expect text_of(tab, ".result h2") == "1 pair short"
}
