// The player never loses a month that they couldn't have pressed in.
import test_tabs { css, wait }

import ./playing { open_game, start, text_of, this_month }

with test_tabs

test "the calendar waits to be started, and then flips every three seconds" {
  tab = open_game()
  wait(10s)
  expect this_month(tab) == ""
  start(tab)
  wait(2700ms)
  expect this_month(tab) == "Mar"
  wait(400ms)
  expect this_month(tab) == "Apr"
  wait(3s)
  expect this_month(tab) == "May"
}

test "a month lasts 5, 3 or 1.5 seconds, by the pace" {
  (clicks, pace, length) = each((0, "Steady", 3s), (1, "Brisk", 1500ms), (2, "Slow", 5s))
  tab = open_game()
  for _ in 0..clicks { tab.click(css(".before button:first-child")) }
  expect tab.is_visible("Pace: {pace}")
  start(tab)

  // A month that's turned to by hand gets its whole time too.
  wait(1s)
  tab.click("Next month")
  wait(length - 60ms)
  expect this_month(tab) == "Apr"
  wait(120ms)
  expect this_month(tab) == "May"
}

test "a change of pace applies to what's left of the month" {
  tab = open_game()
  start(tab)
  tab.press("right")
  wait(1500ms)
  tab.click("Pace: Steady")
  wait(650ms)
  expect this_month(tab) == "Apr"
  wait(200ms)
  expect this_month(tab) == "May"
}

test "the pace sets how long a month lasts, and is remembered" {
  tab = open_game()
  tab.click("Pace: Steady")
  tab.reload()
  start(tab)
  wait(3200ms)
  expect this_month(tab) == "May"
}

test "a pause stops the calendar, which then goes on from where it was" {
  tab = open_game()
  start(tab)
  wait(2s)
  tab.click("Pause")
  wait(1m)
  expect this_month(tab) == "Mar" and tab.is_visible("Paused")
  tab.click("Resume")
  wait(1200ms)
  expect this_month(tab) == "Apr" and not tab.is_visible("Paused")
}

test "no month goes by while the tab is hidden" {
  tab = open_game()
  start(tab)
  tab.hide()
  wait(1m)
  tab.show()
  wait(1s)
  expect this_month(tab) == "Mar"
}

test "hiding the tab at the very end of a month doesn't cost the month" {
  tab = open_game()
  start(tab)
  wait(2700ms)
  for _ in 0..3 {
    tab.hide()
    wait(1m)
    tab.show()
    wait(40ms)
    expect this_month(tab) == "Mar"
  }

  wait(300ms)
  expect this_month(tab) == "Apr"
}

test "a game that's hidden before its first month is still getting ready when it's shown" {
  tab = open_game()
  tab.click("Start the calendar")
  tab.hide()
  wait(1m)
  tab.show()
  expect tab.is_visible("Get ready…")
  wait(1600ms)
  expect this_month(tab) == "Mar"
}

test "a dialog that opens before the first month holds the calendar" {
  tab = open_game()
  tab.click("Start the calendar")
  tab.click(each("How to play", css("#place")))
  wait(1m)
  tab.press("escape")
  expect this_month(tab) == "Mar" and tab.is_visible("Paused")
}

test "nothing is released or skipped while the game is getting ready" {
  tab = open_game()
  tab.click("Start the calendar")
  for key in ["space", "right"] { tab.press(key) }
  wait(1600ms)
  expect this_month(tab) == "Mar" and text_of(tab, "#presses") == "0"
}

test "a game that's started over while paused runs again" {
  tab = open_game()
  start(tab)
  tab.click("Pause")
  tab.click("Start over")
  start(tab)
  wait(3s)
  expect this_month(tab) == "Apr"
}

test "starting over stops the calendar, even before its first month" {
  tab = open_game()
  tab.click("Start the calendar")
  tab.click("Start over")
  wait(5s)
  expect tab.is_visible("Start the calendar") and this_month(tab) == ""
}

test "a game that's started over gets the whole of its first month" {
  tab = open_game()
  start(tab)
  wait(2s)
  tab.click("Start over")
  start(tab)
  wait(2s)
  expect this_month(tab) == "Mar"
}
