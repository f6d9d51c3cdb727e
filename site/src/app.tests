import test_tabs { css, open_tab, wait }

import ./playing { go_to_fair, medals, open_game, play, play_to, released, start, text_of, this_month }

with test_tabs

test "the first fair shows its order, its rule and each month's worth" {
  tab = open_game()
  expect text_of(tab, ".wanted strong") == "18" and text_of(tab, "#par") == "2"
  expect text_of(tab, ".month .name") == "Mar | Apr | May | Jun | Jul | Aug | Sep | Oct"
  expect text_of(tab, ".month .worth") == "21 | 13 | 8 | 5 | 3 | 2 | 1 | 1"
  expect tab.has_text(css(".rule"), "first new pair at 2 months old, and then another every month")
}

test "the calendar waits to be started, and then flips every three seconds" {
  tab = open_game()
  wait(10s)
  expect this_month(tab) == ""
  start(tab)
  wait(2700ms)
  expect this_month(tab) == "Mar"
  wait(400ms)
  expect this_month(tab) == "Apr"
  wait(3s)
  expect this_month(tab) == "May"
}

test "two presses at the right times win a blue ribbon" {
  tab = open_game()
  start(tab)
  wait(4s)
  tab.click("Release a pair")
  expect text_of(tab, "#promised") == "13" and text_of(tab, "#presses") == "1"
  wait(6s)
  tab.click("Release a pair")
  expect released(tab) == "Apr Jun"
  wait(15s)
  expect tab.is_visible("Blue ribbon!")
  expect text_of(tab, "#summary")
    == "You brought 18 pairs for an order of 18, with 2 presses. Par is 2."
}

test "a miss says by how much, and can be tried again" {
  tab = open_game()
  play(tab, [0])
  expect tab.is_visible("3 pairs too many")
  expect text_of(tab, "#summary")
    == "You brought 21 pairs for an order of 18, with 1 press. Par is 2."
  tab.click("Try again")
  expect text_of(tab, "#promised") == "0" and tab.count(css(".month.pressed")) == 0
  play(tab, [1, 4, 7])
  expect tab.is_visible("1 pair short")
}

test "a double click releases one pair, and on Start it releases none" {
  tab = open_game()
  tab.double_click(css(".big"))
  wait(2s)
  expect text_of(tab, "#presses") == "0"
  tab.double_click(css(".big"))
  expect text_of(tab, "#presses") == "1" and text_of(tab, "#promised") == "21"
}

test "starting over stops the calendar, even before its first month" {
  tab = open_game()
  tab.click("Start the calendar")
  tab.click("Start over")
  wait(5s)
  expect tab.is_visible("Start the calendar") and this_month(tab) == ""
}

test "a game that's started over gets the whole of its first month" {
  tab = open_game()
  start(tab)
  wait(2s)
  tab.click("Start over")
  start(tab)
  wait(2s)
  expect this_month(tab) == "Mar"
}

test "no month goes by while the tab is hidden" {
  tab = open_game()
  start(tab)
  tab.hide()
  wait(1m)
  tab.show()
  wait(1s)
  expect this_month(tab) == "Mar"
}

test "a pause stops the calendar, which then goes on from where it was" {
  tab = open_game()
  start(tab)
  wait(2s)
  tab.click("Pause")
  wait(1m)
  expect this_month(tab) == "Mar" and tab.is_visible("Paused")
  tab.click("Resume")
  wait(1200ms)
  expect this_month(tab) == "Apr" and not tab.is_visible("Paused")
}

test "the order's card says how the game stands" {
  tab = open_game()
  start(tab)
  expect text_of(tab, ".advice") == "You need 18 more."
  play_to(tab, 1, [1], by: :buttons)
  expect text_of(tab, ".advice") == "You need 5 more."
  play_to(tab, 3, [3], by: :buttons)
  expect text_of(tab, ".advice") == "That's exactly right. Hands off until the fair!"
  expect tab.attribute(css(".share.family-0"), "width") == "13"
  expect tab.attribute(css(".share.family-1"), "x") == "13"
  expect tab.attribute(css(".share.family-1"), "width") == "5"
  play_to(tab, 4, [4], by: :buttons)
  expect text_of(tab, ".advice") == "That's 3 too many. Start over, or stay for the parade."
  expect tab.attribute(css(".surplus"), "x") == "18"
    and tab.attribute(css(".surplus"), "width") == "3"
}

test "the card says so as soon as the order is out of reach" {
  tab = open_game()
  start(tab)
  play_to(tab, 2, by: :buttons)

  // From May there are still 20 pairs to be had, but from June only 12.
  expect text_of(tab, ".advice") == "You need 18 more."
  play_to(tab, 3, by: :buttons)
  expect text_of(tab, ".advice") == "It's too late to fill this order. Start over to try again."
}

test "a game plays through with its sound, which can then be turned off for good" {
  tab = open_tab("/")
  play(tab, [1, 3])
  expect tab.is_visible("Blue ribbon!")
  expect tab.attribute("Sound", "aria-pressed") == "true"
  tab.click("Sound")
  tab.reload()
  expect tab.attribute("Sound", "aria-pressed") == "false"
}

test "on a small phone, the longest calendar and the big button can both be seen" {
  tab = open_game()
  tab.resize(360, 640)
  go_to_fair(tab, 11)
  expect not tab.overflows_horizontally(css("html"))
  go_to_fair(tab, 12)
  start(tab)
  (calendar, controls) = (tab.bounding_box(css(".calendar")), tab.bounding_box(css(".controls")))
  expect calendar.y + calendar.height <= controls.y and controls.y + controls.height <= 640.5
  expect not tab.overflows_horizontally(css("html"))
}

// These were worked out by hand, from the worths that the calendars show.
const winning_months: List<List<Int>> = [
  [1, 3], [1, 6, 8], [0, 3, 7, 13], [0, 2, 5, 8], [1, 2, 4, 6, 7], [1, 2, 6], [1, 2, 5], [1, 3, 7],
  [1, 2], [0, 1, 3, 4], [0, 2, 4, 6], [0, 2, 4, 6, 8],
]

test "the first season can be won, and every parade draws just the pairs that were ordered" {
  set_time_limit(120s)
  tab = open_game()
  for i, months in winning_months {
    if i > 0 { tab.click("Next fair") }
    wanted = text_of(tab, ".wanted strong")
    play(tab, months)
    expect tab.is_visible("Blue ribbon!") and "{tab.count(css(".pair"))}" == wanted
    expect tab.texts(css(".flag")) == tab.texts(css(".month.pressed .worth"))

    // The ribbon goes to this fair, and to no other.
    expect medals(tab) == List<Text>.filled(i + 1, "Blue ribbon") + List<Text>.filled(17 - i, "")
  }

  tab.click("Next fair")
  tab.click(css("#place"))
  expect text_of(tab, "#place") == "13. Twin Oaks"
    and text_of(tab, "#blues") == "12 of 18 blue ribbons"
}

test "clicking at random never breaks the page" {
  set_time_limit(120s)
  tab = open_game()
  start(tab)
  tab.run_random_steps(80)
}

test "on a phone that's held sideways, the first screen shows the order and the big button" {
  tab = open_game()
  tab.resize(915, 412)
  tab.reload()
  (order, button) = (tab.bounding_box(css(".wanted strong")), tab.bounding_box(css(".big")))
  expect order.y >= 0.0 and button.y + button.height <= 412.0
}
