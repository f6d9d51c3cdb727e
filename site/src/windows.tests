// The calendar doesn't wait for anyone to scroll, so a game has to fit its window.
import test_tabs { BrowserTab, css, wait }

import ./fairs { Fair, double_fairs }
import ./playing {
  click_month, go_to_fair, go_to_market, open_game, open_window, play_to, start, text_of,
  worth_button,
}

with test_tabs

const upright: List<(Int, Int)> = [(320, 568), (360, 640), (375, 553), (390, 844), (768, 1024)]
const sideways: List<(Int, Int)> = [(568, 320), (640, 360), (667, 331), (844, 390), (932, 430)]
const desktops: List<(Int, Int)> = [(960, 540), (1280, 561), (1366, 625), (1280, 641)]

pub const windows: List<(Int, Int)> = upright + sideways + desktops

const layouts: [u8] = embed "../layouts.css"

fn expect_playable(tab: BrowserTab, height: Int) {
  expect not tab.overflows_horizontally(css("html, .worth, .big"))
  advice = tab.bounding_box(css(".advice"))
  expect not tab.bounding_boxes(css(".rule")).any(rule => rule.overlaps(advice))
  controls = tab.bounding_box(css(".controls"))
  for box in tab.bounding_boxes(css(".wanted strong, #par, .month")) {
    expect box.y >= 0.0 and box.y + box.height <= controls.y
  }

  for box in tab.bounding_boxes(css(".controls button")) {
    expect box.y + box.height <= F64(height) + 0.5
  }
}

test "in any window, the order, par, every month and the buttons are in sight together" {
  set_time_limit(120s)
  (width, height) = windows[each(0..windows.size)]
  tab = open_window(width, height)
  expect_playable(tab, height)

  // This has the longest calendar, and a long rule.
  go_to_fair(tab, 12)
  start(tab)
  expect_playable(tab, height)

  // September of year 1 has the widest leaf.
  play_to(tab, 2, [0])
  tab.press("p")
  expect not tab.overflows_horizontally(css(".today"))
  expect not tab.bounding_box(css(".today")).overlaps(tab.bounding_box(css(".paused")))
}

test "on a small phone, the longest calendar and the big button can both be seen" {
  tab = open_game()
  tab.resize(360, 640)
  go_to_fair(tab, 11)
  expect not tab.overflows_horizontally(css("html"))
  go_to_fair(tab, 12)
  start(tab)
  (calendar, controls) = (tab.bounding_box(css(".calendar")), tab.bounding_box(css(".controls")))
  expect calendar.y + calendar.height <= controls.y and controls.y + controls.height <= 640.5
  expect not tab.overflows_horizontally(css("html"))
}

test "on a phone that's held sideways, the first screen shows the order and the big button" {
  tab = open_game()
  tab.resize(915, 412)
  tab.reload()
  (order, button) = (tab.bounding_box(css(".wanted strong")), tab.bounding_box(css(".big")))
  expect order.y >= 0.0 and button.y + button.height <= 412.0
}

test "on a small upright phone, The Royal Show's tip and advice are clear of the buttons" {
  set_time_limit(120s)
  (width, height) = each((320, 568), (375, 553))
  tab = open_window(width, height)
  go_to_fair(tab, 12)
  tip = tab.bounding_box(css(".advice"))
  expect tip.y + tip.height <= tab.bounding_box(css(".controls")).y
  start(tab)
  tab.press("space")
  expect text_of(tab, ".wanted strong, #par, .advice") == "644 | 5 | You need 291 more."
  advice = tab.bounding_box(css(".advice"))
  expect advice.y + advice.height <= tab.bounding_box(css(".controls")).y
  expect tab.count(css(".month")) == 16 and tab.count(css(".controls button")) == 5
  expect_playable(tab, height)
}

test "an upright window that's too short for the advice still has the buttons in sight" {
  tab = open_game()
  tab.resize(320, 440)
  go_to_fair(tab, 12)
  (title, big) = (tab.bounding_box(css("h1")), tab.bounding_box(css(".big")))
  expect title.y >= 0.0 and big.y + big.height <= 440.0
}

test "at 320 wide, the page keeps its right margin" {
  tab = open_game()
  tab.resize(320, 568)
  go_to_fair(tab, 12)
  last = tab.bounding_box("Next month")
  expect last.x + last.width <= 312.0 and not tab.overflows_horizontally("Next month")
}

// All that a player acts on is whole, and is inside both of the page's margins.
fn expect_advised(tab: BrowserTab, width: Int, height: Int) {
  expect_playable(tab, height)
  (advice, controls) = (tab.bounding_box(css(".advice")), tab.bounding_box(css(".controls")))
  expect advice.y + advice.height <= controls.y
  expect not tab.overflows_horizontally(css(".slip, .advice, .controls button"))
  for box in tab.bounding_boxes(css("header > *, main > *, .month, .controls button")) {
    expect box.y >= 0.0 and box.x >= 8.0 and box.x + box.width <= F64(width) - 8.0
  }

  // There's still a meadow to watch.
  expect tab.bounding_box(css(".scene")).height >= 80.0
}

test "every upright window shows each tip and each kind of advice whole, with no scrolling" {
  set_time_limit(120s)
  (width, height) = upright[each(0..upright.size)]
  tab = open_window(width, height, has_touch: each(false, true))
  go_to_market(tab, "Grand Angora")
  expect_advised(tab, width, height)
  for fair in Fair.all {
    go_to_fair(tab, fair.number())
    expect_advised(tab, width, height)
  }

  // The longest sums take more lines than the caption that they replace. Michaelmas has no blots,
  // so its sum gives a distance too.
  for fair in [10, 12] {
    go_to_fair(tab, fair)
    for month in 0..16 { click_month(tab, month) }
    expect_advised(tab, width, height)
  }

  games: List<(List<Int>, Text)> = [
    ([0], "You need"),
    ([0, 2, 4, 6, 8], "exactly right"),
    ([0, 1, 2, 3, 4, 5, 6], "too many"),
    ([8], "too late"),
  ]
  for (presses, advice) in games {
    start(tab)
    tab.press("p")
    play_to(tab, presses[presses.size - 1], presses)
    expect tab.has_text(css(".advice"), advice)
    expect_advised(tab, width, height)
    tab.press("r")
  }
}

// These are whole in the order's card, which may scroll, and are clear of the buttons.
fn expect_on_card(tab: BrowserTab, selector: Str) {
  (card, controls) = (tab.bounding_box(css(".slip")), tab.bounding_box(css(".controls")))
  for box in tab.bounding_boxes(css(selector)) {
    expect box.y >= card.y and box.y + box.height <= min(card.y + card.height, controls.y)
  }
}

fn expect_both_in_sight(tab: BrowserTab, width: Int, height: Int) {
  if upright.has((width, height)) {
    expect_advised(tab, width, height)
  } else {
    expect_playable(tab, height)
  }

  expect tab.count(css(".wanted strong, .promised")) == 4
  expect not tab.overflows_horizontally(css(".slip, .counts, .half, .caption"))
  expect_on_card(tab, ".wanted, .promised, #presses, #par, .advice")
}

test "in any window, a double order's counts, par, months, advice and buttons are in sight together" {
  set_time_limit(120s)
  (width, height) = windows[each(0..windows.size)]
  tab = open_window(width, height, has_touch: true)
  for fair in double_fairs {
    go_to_fair(tab, fair.number())
    expect_both_in_sight(tab, width, height)

    // A large window has room for a breed's rule, and so for both.
    if width * height > 320_000 { expect_on_card(tab, ".rule") }
  }

  // The Jubilee has the longest calendar, and these are its longest sums.
  for month in 0..12 { tab.click(worth_button(month, 1)) }
  expect_both_in_sight(tab, width, height)
  for month in 0..6 { tab.click(worth_button(month, 2)) }
  expect_both_in_sight(tab, width, height)

  // Hare and Tortoise has the longest name, and Goose Fair the widest big button.
  games: List<(Int, Int, List<Int>, List<Int>, Text)> = [
    (18, 3, [1, 2], [0, 3], "The Dandies need 20 more. The Pisans need 34 more."),
    (18, 6, [1, 2, 6], [0, 3, 4, 5], "exactly right"),
    (18, 11, [3, 4, 5, 6, 7, 8, 9, 10, 11], [0, 1, 2], "The Pisans are 76 too many."),
    (18, 2, [], [], "too late"),
    (
      15,
      7,
      [0, 1],
      [2, 3, 4, 5, 6, 7],
      "The Quicksilvers are 60 too many, and the Lops 1 too many.",
    ),
    (15, 4, [0, 2], [1, 3, 4], "The Quicksilvers need 4 more. The Lops are exactly right."),
    (16, 0, [0], [], "The Angoras need 30 more."),
  ]
  for (fair, month, first, second, advice) in games {
    go_to_fair(tab, fair)
    start(tab)
    tab.press("p")
    play_to(tab, month, first, second)
    expect text_of(tab, ".advice").contains(advice) and tab.count(css(".controls button")) == 6
    expect_both_in_sight(tab, width, height)
  }
}

test "at 320 by 568, all that The Jubilee needs is in sight throughout the game" {
  set_time_limit(120s)
  tab = open_window(320, 568, has_touch: each(false, true))
  go_to_fair(tab, 18)
  for month, side in [2, 1, 1, 2, 2, 2, 1] { tab.click(worth_button(month, side)) }
  tab.click("Start the calendar")
  expect_both_in_sight(tab, 320, 568)
  wait(1600ms)
  for _ in 0..12 {
    expect_both_in_sight(tab, 320, 568)
    tab.press("space")
    expect_both_in_sight(tab, 320, 568)
    expect tab.count(css(".month")) == 12 and tab.count(css(".controls button")) == 6
    tab.press("right")
  }

  expect tab.is_visible("Blue ribbon!")
}

test "on a phone, the help opens at its top, with its button in sight" {
  tab = open_window(320, 568)
  tab.click("How to play")
  (title, button) = (tab.bounding_box(css(".help h2")), tab.bounding_box("Got it"))
  expect title.y >= 0.0 and button.y + button.height <= 568.0 and tab.is_focused("Got it")
}

// Each big button has its breed's initial and whole name, on one line and clear of its round ends.
fn expect_names_held(tab: BrowserTab) {
  (buttons, names) = (tab.bounding_boxes(css(".big")), tab.bounding_boxes(css(".big .breed")))
  expect names.size == 2 and tab.count(css(".big .initial")) == 2
  for side, name in names {
    button = buttons[side]
    expect name.x >= button.x + 4.0 and name.x + name.width <= button.x + button.width - 4.0
    expect name.y >= button.y and name.height <= button.height / 2.0
  }

  expect not tab.overflows_horizontally(css("html, .big, .breed, .controls button"))
}

test "The Jubilee's names lie inside their buttons, in windows from 641 to 680 wide" {
  set_time_limit(120s)
  tab = open_window(each(641, 650, 680), 660)
  go_to_fair(tab, 18)
  start(tab)
  expect text_of(tab, ".big .breed") == "D Dandy Dutch | P Pisan Classic"
  expect_names_held(tab)
}

// The styles change at these widths, so the buttons are narrowest on one side of each or the other.
fn widths_that_styles_name() -> List<Int> {
  layouts.utf8_lossy()
    .lines()
    .filter(line => line.starts_with("@custom-variant"))
    .flat_map(line => line.split('(').list())
    .filter(condition => condition.contains("width"))
    .flat_map(
      condition => condition.replace("px", " ").words().list().filter_map(word => word.to_int())
    )
}

expect Set.of(widths_that_styles_name()).keys().sorted() == [340, 400, 560, 600, 640, 840, 900]

test "at any width from 320 up, each big button holds its breed's initial and whole name" {
  set_time_limit(120s)

  // Between them these have all six breeds. Height matters only as over 640 or not.
  (fair, height) = (each(14, 15, 16), each(400, 660))
  tab = open_window(1280, height, has_touch: each(false, true))
  go_to_fair(tab, fair)
  start(tab)
  tab.press("p")
  edges = widths_that_styles_name().flat_map(width => [width - 1, width, width + 1])
  for width in Set.of(edges + List.filled_by(15, step => 320 + 50 * step)) {
    tab.resize(width, height)
    expect_names_held(tab)
  }
}
