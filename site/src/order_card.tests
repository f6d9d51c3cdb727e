import test_tabs { css }

import ./playing { open_game, play, play_to, start, text_of }

with test_tabs

test "the order's card says how the game stands" {
  tab = open_game()
  start(tab)
  expect text_of(tab, ".advice") == "You need 18 more."
  play_to(tab, 1, [1], by: :buttons)
  expect text_of(tab, ".advice") == "You need 5 more."
  play_to(tab, 3, [3], by: :buttons)
  expect text_of(tab, ".advice") == "That's exactly right. Hands off until the fair!"
  expect tab.attribute(css(".share.family-0"), "width") == "13"
  expect tab.attribute(css(".share.family-1"), "x") == "13"
  expect tab.attribute(css(".share.family-1"), "width") == "5"
  play_to(tab, 4, [4], by: :buttons)
  expect text_of(tab, ".advice") == "That's 3 too many. Start over, or stay for the parade."
  expect tab.attribute(css(".surplus"), "x") == "18"
    and tab.attribute(css(".surplus"), "width") == "3"
}

test "the advice says that it's too late as soon as the order is out of reach" {
  tab = open_game()
  start(tab)
  play_to(tab, 2, by: :buttons)

  // From May there are still 20 pairs to be had, but from June only 12.
  expect text_of(tab, ".advice") == "You need 18 more."
  play_to(tab, 3, by: :buttons)
  expect text_of(tab, ".advice") == "It's too late to fill this order. Start over to try again."
}

test "an order for one pair doesn't say pairs" {
  tab = open_game("/?order=1-quicksilver")
  expect text_of(tab, ".wanted") == "The fair wants exactly 1 pair"
  play(tab, [8])
  expect text_of(tab, "#summary") == "You brought 1 pair for an order of 1, with 1 press. Par is 1."
  tab.visit("/?order=2-quicksilver")
  expect text_of(tab, ".wanted") == "The fair wants exactly 2 pairs"
  tab.visit("/?order=1-quicksilver-13-dandy")
  expect text_of(tab, ".wanted") == "Q 1 pair of Quicksilver | D 13 pairs of Dandy Dutch"
}
