import test_tabs { css, wait }

import ./playing { go_to_fair, open_game, open_window, play_to, start, text_of, this_month }

with test_tabs

test "a whole game can be played from the keyboard" {
  tab = open_game()
  tab.press("space")
  wait(2s)
  play_to(tab, 8, [1, 3], by: :keys)
  expect tab.is_focused(css("h2", text: "Blue ribbon!"))

  // A press that comes too late leaves the parade alone.
  tab.press("space")
  expect tab.is_visible("Blue ribbon!")
  tab.press("r")
  expect tab.is_focused("Start the calendar")
}

test "Space releases a pair, and doesn't press the button that was last clicked" {
  tab = open_game()
  start(tab)
  tab.click("Next month")
  tab.press("space")
  expect this_month(tab) == "Apr" and text_of(tab, "#promised") == "13"
}

test "holding Space down releases only one pair" {
  tab = open_game()
  start(tab)
  tab.key_down("space")
  wait(3s)
  tab.key_repeat("space")
  tab.key_up("space")
  expect this_month(tab) == "Apr" and text_of(tab, "#presses") == "1"
}

test "holding the right arrow down ends a month each time that it repeats, as far as the parade" {
  tab = open_game()
  start(tab)
  tab.key_down("right")
  for _ in 0..2 { tab.key_repeat("right") }
  expect this_month(tab) == "Jun"
  for _ in 0..10 { tab.key_repeat("right") }
  expect text_of(tab, ".result h2") == "18 pairs short" and tab.count(css(".toast")) == 0
}

test "the help pauses the game, and P resumes it" {
  tab = open_game()
  start(tab)
  tab.press("?")
  wait(10s)
  tab.click("Got it")
  expect this_month(tab) == "Mar"
  tab.press("p")
  wait(3s)
  expect this_month(tab) == "Apr"
}

test "Space releases a pair after the pace is changed in a game" {
  tab = open_game()
  start(tab)
  tab.click("Pace: Steady")
  tab.press("space")
  expect text_of(tab, "#presses") == "1"
}

const meadow = "[aria-label='The meadow']"
const picture = ".scene svg[role=img]"

test "in a game, + doesn't zoom the meadow, and the right arrow ends the month" {
  tab = open_window()
  go_to_fair(tab, 2)
  tab.press("space")
  expect text_of(tab, ".big") == "Get ready…"
  wait(1600ms)
  before = tab.bounding_box(css(picture))
  tab.press_in(css(meadow), "+")
  tab.press("right")
  expect this_month(tab) == "Dec" and tab.bounding_box(css(picture)) == before
}

test "wherever the focus is in a game, the meadow keeps still, and Space and the arrow work" {
  set_time_limit(120s)
  tab = open_window()
  go_to_fair(tab, 9)
  before = tab.bounding_box(css(picture))
  if each(false, true) { tab.press_in(css(meadow), "+") }
  start(tab)

  // Tab goes round the whole page in fewer steps than there are months.
  var has_met_meadow = false
  for month in 1..15 {
    tab.press("tab")
    if tab.is_focused(css(meadow)) { has_met_meadow = true }
    for key in ["-", "0", "=", "+", "left", "up", "down"] { tab.press(key) }
    expect tab.bounding_box(css(picture)) == before
    for key in ["space", "right"] { tab.press(key) }
    expect text_of(tab, "#presses") == "{month}"
    expect tab.count(css(".month.past")) == month
  }

  expect has_met_meadow

  // The parade still zooms.
  tab.press("right")
  whole = tab.bounding_box(css(picture))
  tab.press_in(css(meadow), "+")
  expect tab.bounding_box(css(picture)).width > whole.width
}

test "in a game, Space releases a pair whichever button has the focus, and Enter works that button" {
  (button, shown) = each(
    ("Pause", "Paused"),
    ("Next month", "April"),
    ("Start over", "Start the calendar"),
    ("How to play", "Got it"),
  )
  tab = open_game()
  start(tab)
  tab.press_in(button, "space")
  expect text_of(tab, "#presses") == "1" and not tab.is_visible(shown)
  tab.press("enter")
  expect tab.is_visible(shown)
}

test "no key reaches the game from behind a dialog" {
  tab = open_game()
  start(tab)
  tab.click("Next month")
  tab.click(each("How to play", css("#place")))
  for key in ["p", "right", "r"] { tab.press(key) }
  wait(10s)
  expect this_month(tab) == "Apr"

  // This presses one of the dialog's own buttons.
  tab.press("space")
  expect text_of(tab, "#presses") == "0"
}
