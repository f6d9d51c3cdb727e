// These measure the picture as a browser draws it, styles and all.
import test_tabs { BoundingBox, BrowserTab, css }

import ./playing { go_to_fair, open_window, start, type_keys }

with test_tabs

// Plays a fair as far as its last month. The rabbits keep still, so each is where it ends up.
fn open_meadow(fair: Int, presses: [Int], window: (Int, Int)) -> BrowserTab {
  tab = open_window(window.0, window.1)
  go_to_fair(tab, fair)
  start(tab)
  tab.click("Pause")
  for month in 0..tab.count(css(".month")) {
    if month > 0 { tab.click("Next month") }
    if presses.has(month) { tab.click("Release a pair") }
  }

  tab
}

fn is_inside(box: BoundingBox, frame: BoundingBox) -> Bool {
  frame.x <= box.x
    and box.x + box.width <= frame.x + frame.width
    and frame.y <= box.y
    and box.y + box.height <= frame.y + frame.height
}

fn overlaps_among(boxes: [BoundingBox]) -> Int {
  var count = 0
  for i, box in boxes { count += boxes[..i].count(other => other.overlaps(box)) }
  count
}

// Every pair is in the frame, clear of the others and of what hangs over the picture.
fn expect_all_seen(tab: BrowserTab, count: Int, hangings: Str) {
  (pairs, frame) = (tab.bounding_boxes(css(".pair")), tab.bounding_box(css(".scene")))
  expect pairs.size == count and pairs.all(pair => is_inside(pair, frame))
  expect overlaps_among(pairs) == 0
  for hanging in tab.bounding_boxes(css(hangings)) {
    expect is_inside(hanging, frame) and not pairs.any(pair => pair.overlaps(hanging))
  }

  // Specks would be apart too.
  expect pairs.sum(pair => pair.width * pair.height) > 0.03 * frame.width * frame.height
}

// Each family's flag has its head count, and flies above it. No two families mingle.
fn expect_under_flags(tab: BrowserTab, families: Int) {
  expect overlaps_among(tab.bounding_boxes(css(".flag"))) == 0
  var last_edge = 0.0
  for family in 0..families {
    pairs = tab.bounding_boxes(css(".pair.family-{family}"))
    flag = tab.bounding_box(css(".flag.family-{family}"))
    expect tab.texts(css(".flag.family-{family}")) == ["{pairs.size}"]
    middle = flag.x + flag.width / 2.0
    expect pairs.all(pair => pair.x > last_edge and pair.y > flag.y + flag.height)
    expect pairs.any(pair => pair.x < middle) and pairs.any(pair => pair.x + pair.width > middle)
    for pair in pairs { last_edge = max(last_edge, pair.x + pair.width) }
  }
}

// Each family's crown is ahead of all but its founders. The largest family's is no speck.
fn expect_crowned(tab: BrowserTab, families: Int) {
  expect tab.count(css(".crown")) == families
  for family in 0..families {
    crown = tab.bounding_box(css(".pair.family-{family} .crown"))
    pairs = tab.bounding_boxes(css(".pair.family-{family}"))
    expect pairs[1..].all(pair => pair.y > crown.y + crown.height)
    if family == 0 { expect crown.width >= 10.0 }
  }
}

const desktop = (1280, 800)
const phone = (360, 640)
const smallest_phone = (320, 568)

// There's a game for each breed, since their ears and hats differ. The last two have the largest
// crowd there can be, and the smallest meadow.
const games: List<(Int, List<Int>, Int, (Int, Int))> = [
  (1, [1, 3], 18, phone),
  (4, [0, 2, 5, 8], 329, desktop),
  (7, [1, 2, 5], 167, phone),
  (8, [1, 3, 7], 204, desktop),
  (10, [0, 1, 3, 4], 263, desktop),
  (12, List.filled_by(16, month => month), 1103, phone),
  (12, [0, 2, 4, 6, 8], 644, smallest_phone),
]

test "every pair is drawn apart from the rest, and parades under its own family's flag" {
  set_time_limit(480s)
  (fair, presses, count, window) = games[each(0..games.size)]
  tab = open_meadow(fair, presses, window)
  expect_all_seen(tab, count, ".today")
  tab.click("Next month")
  expect_all_seen(tab, count, ".flag, .scene button")
  expect_under_flags(tab, presses.size)
  expect_crowned(tab, presses.size)
}

test "two breeds are drawn apart too, and parade under their own families' flags" {
  set_time_limit(120s)
  (fair, keys, count, families, window) = each(
    (15, "1.2.1.2.2..1..", 340, 6, desktop),
    (18, "2.1.1.2.2.2.1.....", 607, 7, smallest_phone),
  )
  tab = open_window(window.0, window.1)
  go_to_fair(tab, fair)
  start(tab)
  type_keys(tab, "p{keys}")
  expect_all_seen(tab, count, ".today")
  tab.press("right")
  expect_all_seen(tab, count, ".flag, .scene button")
  expect_under_flags(tab, families)
  expect_crowned(tab, families)
}
