import test_tabs { css }

import ./playing { go_to_fair, open_game, start, text_of }

test "the largest crowd is 1,103 on the way and on the rosette, as it is in a sentence"
    with test_tabs {
  set_time_limit(120s)
  tab = open_game()
  go_to_fair(tab, 12)
  start(tab)
  for month in 0..16 {
    if month > 0 { tab.press("right") }
    tab.press("space")
  }

  expect text_of(tab, "#promised") == "1,103"
  tab.press("right")
  expect text_of(tab, ".rosette") == "1,103" and text_of(tab, ".result h2") == "459 pairs too many"
}
