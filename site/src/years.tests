// In a calendar of more than twelve months, a month's name alone doesn't say which it is.
import test_tabs { css }

import ./playing { go_to_fair, open_game, play, text_of }

with test_tabs

test "families that were founded a year apart each give their year" {
  tab = open_game()
  go_to_fair(tab, 12)
  play(tab, [0, 12])
  expect text_of(tab, ".family small")
    == "353 pairs, since July, year 1 | 3 pairs, since July, year 2"
  go_to_fair(tab, 2)
  play(tab, [0])
  expect text_of(tab, ".family small") == "144 pairs, since November"
}
