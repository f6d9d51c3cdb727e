import test_tabs { css, open_tab, wait }

import ./playing { medals, open_game, play, released, start, text_of }

with test_tabs

test "the first fair shows its order, its rule and each month's worth" {
  tab = open_game()
  expect text_of(tab, ".wanted strong") == "18" and text_of(tab, "#par") == "2"
  expect text_of(tab, ".month .name") == "Mar | Apr | May | Jun | Jul | Aug | Sep | Oct"
  expect text_of(tab, ".month .worth") == "21 | 13 | 8 | 5 | 3 | 2 | 1 | 1"
  expect tab.has_text(css(".rule"), "first new pair at 2 months old, and then another every month")
}

test "two presses at the right times win a blue ribbon" {
  tab = open_game()
  start(tab)
  wait(4s)
  tab.click("Release a pair")
  expect text_of(tab, "#promised") == "13" and text_of(tab, "#presses") == "1"
  wait(6s)
  tab.click("Release a pair")
  expect released(tab) == "Apr Jun"
  wait(15s)
  expect tab.is_visible("Blue ribbon!")
  expect text_of(tab, "#summary")
    == "You brought 18 pairs for an order of 18, with 2 presses. Par is 2."
}

test "the README's first game plays as it says" {
  tab = open_game()
  expect text_of(tab, "#place, .wanted strong, #par") == "1. Village Green | 18 | 2"
  for leaf in ["Month 2, April, worth 13", "Month 4, June, worth 5"] { tab.click(leaf) }
  expect text_of(tab, "#pencil-sum") == "13 + 5 = 18, exactly right"
  start(tab)
  wait(4s)
  tab.press("space")
  expect text_of(tab, ".advice") == "You need 5 more."
  wait(6s)
  tab.press("space")
  expect text_of(tab, ".advice") == "That's exactly right. Hands off until the fair!"
  wait(15s)
  expect tab.is_visible("Blue ribbon!") and tab.count(css(".pair")) == 18
  expect text_of(tab, ".family small") == "13 pairs, since April | 5 pairs, since June"
}

test "a game plays through with its sound, which can then be turned off for good" {
  tab = open_tab("/")
  play(tab, [1, 3])
  expect tab.is_visible("Blue ribbon!")
  expect tab.attribute("Sound", "aria-pressed") == "true"
  tab.click("Sound")
  tab.reload()
  expect tab.attribute("Sound", "aria-pressed") == "false"
}

// These were worked out by hand, from the worths that the calendars show.
const winning_months: List<List<Int>> = [
  [1, 3], [1, 6, 8], [0, 3, 7, 13], [0, 2, 5, 8], [1, 2, 4, 6, 7], [1, 2, 6], [1, 2, 5], [1, 3, 7],
  [1, 2], [0, 1, 3, 4], [0, 2, 4, 6], [0, 2, 4, 6, 8],
]

test "the twelve one-breed fairs can be won, and every parade draws just the pairs that were ordered" {
  set_time_limit(120s)
  tab = open_game()
  for i, months in winning_months {
    if i > 0 { tab.click("Next fair") }
    wanted = text_of(tab, ".wanted strong")
    play(tab, months)
    expect tab.is_visible("Blue ribbon!") and "{tab.count(css(".pair"))}" == wanted
    expect tab.texts(css(".flag")) == tab.texts(css(".month.pressed .worth"))

    // The ribbon goes to this fair, and to no other.
    expect medals(tab) == List<Text>.filled(i + 1, "Blue ribbon") + List<Text>.filled(17 - i, "")
  }

  tab.click("Next fair")
  tab.click(css("#place"))
  expect text_of(tab, "#place") == "13. Twin Oaks"
    and text_of(tab, "#blues") == "12 of 18 blue ribbons"
}

test "clicking at random never breaks the page" {
  set_time_limit(120s)
  tab = open_game()
  start(tab)
  tab.run_random_steps(80)
}
