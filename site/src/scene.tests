import test_tabs { css }

import ./playing { open_fair, open_game, open_window, play_to, start, text_of }

with test_tabs

test "the meadow has every pair, month by month, in its family's color" {
  tab = open_game()
  start(tab)
  var counts = List<Int>()
  for month in 0..8 {
    play_to(tab, month, [1, 3], by: :buttons)
    counts.push(tab.count(css(".pair")))
  }

  expect counts == [0, 1, 1, 3, 4, 7, 11, 18]
  expect tab.count(css(".pair.family-0")) == 13 and tab.count(css(".pair.family-1")) == 5
}

test "the meadow says what month it is, and how many are there" {
  tab = open_game()
  start(tab)
  play_to(tab, 4, [0], by: :buttons)
  expect text_of(tab, ".today > *") == "July | 5 pairs here | 3 months to go"
  expect tab.count(css(".scenery.summer")) == 1
  play_to(tab, 7, by: :buttons)
  expect text_of(tab, ".today > *") == "October | 21 pairs here | Last month!"
}

test "before the start, the meadow shows the breeding rule" {
  tab = open_game()
  expect text_of(tab, ".life .age") == "Newborn | 1 month | 2 months | 3 months | 4 months"
  expect text_of(tab, ".life .stage") == "young | young | +1 pair | +1 pair | and so on"
}

test "a breed that retires shows when, and its retired pairs wear hats" {
  tab = open_fair(8)
  expect text_of(tab, ".life .stage") == "young | +1 pair | +1 pair | retired"
  start(tab)
  play_to(tab, 5, [0], by: :buttons)

  // The pairs that are over two months old are the founders, their first young, and two more.
  expect tab.count(css(".pair")) == 20 and tab.count(css(".pair .retired")) == 4
}

test "the picture narrows for a phone, whether the window opens at that size or is resized to it" {
  tab = open_window(640, 800)
  svg = css(".scene svg[role=img]")
  expect tab.attribute(svg, "viewBox") == "-450 0 900 480"
  tab.resize(639, 800)
  expect tab.attribute(svg, "viewBox") == "-280 0 560 480"
  tab.reload()
  expect tab.attribute(svg, "viewBox") == "-280 0 560 480"
}
