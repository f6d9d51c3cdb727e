// The calendar doesn't wait for anyone to scroll, so a game has to fit its window.
import test_tabs { BrowserTab, css }

import ./playing { go_to_fair, open_game, start }

with test_tabs

const upright: List<(Int, Int)> = [(320, 568), (375, 553), (390, 844), (768, 1024)]
const sideways: List<(Int, Int)> = [(568, 320), (640, 360), (667, 331), (844, 390), (932, 430)]
const desktops: List<(Int, Int)> = [(960, 540), (1280, 561), (1366, 625), (1280, 641)]

fn expect_playable(tab: BrowserTab, height: Int) {
  expect not tab.overflows_horizontally(css("html, .worth, .big"))
  controls = tab.bounding_box(css(".controls"))
  for box in tab.bounding_boxes(css(".wanted strong, #par, .month")) {
    expect box.y >= 0.0 and box.y + box.height <= controls.y
  }

  for box in tab.bounding_boxes(css(".controls button")) {
    expect box.y + box.height <= F64(height) + 0.5
  }
}

test "in any window, the order, par, every month and the buttons are in sight together" {
  set_time_limit(120s)
  windows = upright + sideways + desktops
  (width, height) = windows[each(0..windows.size)]
  tab = open_game()
  tab.set_reduced_motion(true)
  tab.set_frame_rate(10)
  tab.resize(width, height)
  tab.reload()
  expect_playable(tab, height)

  // This has the longest calendar, and a long rule.
  go_to_fair(tab, 12)
  start(tab)
  expect_playable(tab, height)
}
