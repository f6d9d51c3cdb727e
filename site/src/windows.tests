// The calendar doesn't wait for anyone to scroll, so a game has to fit its window.
import test_tabs { BrowserTab, css }

import ./playing { go_to_fair, open_game, start, text_of }

with test_tabs

const upright: List<(Int, Int)> = [(320, 568), (375, 553), (390, 844), (768, 1024)]
const sideways: List<(Int, Int)> = [(568, 320), (640, 360), (667, 331), (844, 390), (932, 430)]
const desktops: List<(Int, Int)> = [(960, 540), (1280, 561), (1366, 625), (1280, 641)]

fn expect_playable(tab: BrowserTab, height: Int) {
  expect not tab.overflows_horizontally(css("html, .worth, .big"))
  controls = tab.bounding_box(css(".controls"))
  for box in tab.bounding_boxes(css(".wanted strong, #par, .month")) {
    expect box.y >= 0.0 and box.y + box.height <= controls.y
  }

  for box in tab.bounding_boxes(css(".controls button")) {
    expect box.y + box.height <= F64(height) + 0.5
  }
}

test "in any window, the order, par, every month and the buttons are in sight together" {
  set_time_limit(120s)
  windows = upright + sideways + desktops
  (width, height) = windows[each(0..windows.size)]
  tab = open_game()
  tab.set_reduced_motion(true)
  tab.set_frame_rate(10)
  tab.resize(width, height)
  tab.reload()
  expect_playable(tab, height)

  // This has the longest calendar, and a long rule.
  go_to_fair(tab, 12)
  start(tab)
  expect_playable(tab, height)
}

test "on a small upright phone, The Royal Show's tip and advice are clear of the buttons" {
  set_time_limit(120s)
  (width, height) = each((320, 568), (375, 553))
  tab = open_game()
  tab.set_reduced_motion(true)
  tab.resize(width, height)
  go_to_fair(tab, 12)
  tip = tab.bounding_box(css(".advice"))
  expect tip.y + tip.height <= tab.bounding_box(css(".controls")).y
  start(tab)
  tab.press("space")
  expect text_of(tab, ".wanted strong, #par, .advice") == "644 | 5 | You need 291 more."
  advice = tab.bounding_box(css(".advice"))
  expect advice.y + advice.height <= tab.bounding_box(css(".controls")).y
  expect tab.count(css(".month")) == 16 and tab.count(css(".controls button")) == 5
  expect_playable(tab, height)
}

test "at 320 wide, the page keeps its right margin" {
  tab = open_game()
  tab.resize(320, 568)
  go_to_fair(tab, 12)
  last = tab.bounding_box("Next month")
  expect last.x + last.width <= 312.0 and not tab.overflows_horizontally("Next month")
}
