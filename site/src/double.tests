// Double orders, as they're played on the page.
import test_tabs { BrowserTab, css }

import ./playing { go_to_fair, open_game, text_of }

with test_tabs

fn open_fair(number: Int) -> BrowserTab {
  tab = open_game()
  go_to_fair(tab, number)
  tab
}

test "each double order shows both counts, both rules and par" {
  (number, title, counts, breeds, par) = each(
    (13, "Twin Oaks", "21 | 9", "Pisan Classic. | Sleepy Lop.", "3"),
    (14, "Apple Day", "76 | 35", "Pisan Classic. | Harlequin.", "4"),
    (15, "Hare and Tortoise", "324 | 16", "Quicksilver. | Sleepy Lop.", "6"),
    (16, "Goose Fair", "265 | 30", "Dandy Dutch. | Grand Angora.", "5"),
    (17, "Harvest Home", "135 | 43", "Harlequin. | Sleepy Lop.", "6"),
    (18, "The Jubilee", "395 | 212", "Dandy Dutch. | Pisan Classic.", "7"),
  )
  tab = open_fair(number)
  expect text_of(tab, "#place") == "{number}. {title}" and text_of(tab, "#par") == par
  expect text_of(tab, ".wanted strong") == counts and text_of(tab, ".rule b") == breeds
  expect text_of(tab, ".promised") == "0 | 0"
}
