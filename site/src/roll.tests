import test_tabs { css }

import ./playing { open_game, play, text_of }

with test_tabs

test "the parade names and counts each founding family" {
  tab = open_game()
  play(tab, [1, 4, 7])
  expect text_of(tab, ".family b") == "The Marigolds | The Bluebells | The Clovers"
  expect text_of(tab, ".family small")
    == "13 pairs, since April | 3 pairs, since July | 1 pair, since October"
  expect text_of(tab, ".flag") == "13 | 3 | 1" and text_of(tab, ".rosette") == "17"
  expect tab.count(css(".pair")) == 17 and tab.count(css(".pair.family-1")) == 3
}

test "choosing a family dims the others, until it's chosen again or the game starts over" {
  tab = open_game()
  play(tab, [1, 3])
  tab.click(css(".family.family-1"))
  expect tab.count(css(".dim")) == 13 and tab.count(css(".dim.family-1")) == 0
  tab.click(css(".family.family-1"))
  expect tab.count(css(".dim")) == 0
  tab.click(css(".family.family-1"))
  tab.click("Try again")
  play(tab, [0])
  expect tab.count(css(".pair")) == 21 and tab.count(css(".dim")) == 0
}

test "the parade can be zoomed, and the next game isn't" {
  tab = open_game()
  expect not tab.is_visible("Zoom in")
  play(tab, [0])
  tab.click("Zoom in")
  expect not tab.is_disabled("Zoom out")
  tab.click("Try again")
  play(tab, [0])
  expect tab.is_disabled("Zoom out")
}

test "an empty parade says why" {
  tab = open_game()
  play(tab, [])
  expect tab.is_visible("No pairs were released, so there's nobody to march.")
  expect tab.is_visible("18 pairs short")
}
