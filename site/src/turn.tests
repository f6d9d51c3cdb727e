// When the calendar turns by itself, the screen shows the old month for a little longer. These
// press in the very frame of a turn, which no screen can be showing yet.
import test_tabs { BrowserTab, becomes_true, css, wait }

import ./playing { open_game, start, text_of, this_month, type_keys }

with test_tabs

const turning = "The month was turning, so nothing was released."

// Presses in October and November of year 1 and in January, and goes on to July of year 2.
fn open_in_july() -> BrowserTab {
  tab = open_game("/?order=434-pisan")
  start(tab)
  type_keys(tab, " . .. ......")
  expect text_of(tab, ".today strong, #promised, #presses") == "July, year 2 | 432 | 3"
  tab
}

test "Space before September has been drawn releases nothing, says so, and leaves September free" {
  tab = open_in_july()
  tab.press("right")
  expect becomes_true(4s, () => this_month(tab) == "Sep")
  tab.press("space")
  expect text_of(tab, "#promised, #presses") == "432 | 3" and tab.is_visible(turning)
  wait(200ms)
  tab.press("space")
  expect text_of(tab, "#promised, #presses") == "433 | 4"
  wait(2700ms)
  expect tab.is_visible(turning)
  wait(200ms)
  expect not tab.is_visible(turning)
}

test "a press straight after ending the month by hand counts for the new month" {
  tab = open_in_july()
  if each(false, true) { tab.click("Next month") } else { tab.press("right") }
  tab.press("space")
  expect text_of(tab, ".today strong, #promised, #presses") == "August, year 2 | 434 | 4"
  expect tab.count(css(".toast")) == 0
  wait(10s)
  expect tab.is_visible("Blue ribbon!")
}
