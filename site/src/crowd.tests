// These measure the picture as a browser draws it, styles and all.
import test_tabs { BoundingBox, BrowserTab, css }

import ./playing { Input, every_month, go_to_fair, open_window, play_to, start }

with test_tabs

fn is_inside(box: BoundingBox, frame: BoundingBox) -> Bool {
  frame.x <= box.x
    and box.x + box.width <= frame.x + frame.width
    and frame.y <= box.y
    and box.y + box.height <= frame.y + frame.height
}

fn overlaps_among(boxes: [BoundingBox]) -> Int {
  var count = 0
  for i, box in boxes { count += boxes[..i].count(other => other.overlaps(box)) }
  count
}

// Every pair is in the frame, clear of the others and of what hangs over the picture.
fn expect_all_seen(tab: BrowserTab, count: Int, hangings: Str) {
  (pairs, frame) = (tab.bounding_boxes(css(".pair")), tab.bounding_box(css(".scene")))
  expect pairs.size == count and pairs.all(pair => is_inside(pair, frame))
  expect overlaps_among(pairs) == 0
  for hanging in tab.bounding_boxes(css(hangings)) {
    expect is_inside(hanging, frame) and not pairs.any(pair => pair.overlaps(hanging))
  }

  // Specks would be apart too.
  expect pairs.sum(pair => pair.width * pair.height) > 0.03 * frame.width * frame.height
}

// Each family's flag has its head count, and flies above it. No two families mingle.
fn expect_under_flags(tab: BrowserTab, families: Int) {
  expect overlaps_among(tab.bounding_boxes(css(".flag"))) == 0
  var last_edge = 0.0
  for family in 0..families {
    pairs = tab.bounding_boxes(css(".pair.family-{family}"))
    flag = tab.bounding_box(css(".flag.family-{family}"))
    expect tab.texts(css(".flag.family-{family}")) == ["{pairs.size}"]
    middle = flag.x + flag.width / 2.0
    expect pairs.all(pair => pair.x > last_edge and pair.y > flag.y + flag.height)
    expect pairs.any(pair => pair.x < middle) and pairs.any(pair => pair.x + pair.width > middle)
    for pair in pairs { last_edge = max(last_edge, pair.x + pair.width) }
  }
}

// Each family's crown is ahead of all but its founders. The largest family's is no speck.
fn expect_crowned(tab: BrowserTab, families: Int) {
  expect tab.count(css(".crown")) == families
  for family in 0..families {
    crown = tab.bounding_box(css(".pair.family-{family} .crown"))
    pairs = tab.bounding_boxes(css(".pair.family-{family}"))
    expect pairs[1..].all(pair => pair.y > crown.y + crown.height)
    if family == 0 { expect crown.width >= 10.0 }
  }
}

const desktop = (1280, 800)
const phone = (360, 640)
const smallest_phone = (320, 568)

// A fair and a plan for it, the pairs that come of that, and the window to measure them in.
type Game { fair: Int, first: List<Int>, second: List<Int> = [], pairs: Int, window: (Int, Int) }

// There's a game for each breed, since their ears and hats differ. Those at fair 12 have the
// largest crowd there can be, and the smallest meadow. The last two are double orders.
const games: List<Game> = [
  Game { fair: 1, first: [1, 3], pairs: 18, window: phone },
  Game { fair: 4, first: [0, 2, 5, 8], pairs: 329, window: desktop },
  Game { fair: 7, first: [1, 2, 5], pairs: 167, window: phone },
  Game { fair: 8, first: [1, 3, 7], pairs: 204, window: desktop },
  Game { fair: 10, first: [0, 1, 3, 4], pairs: 263, window: desktop },
  Game { fair: 12, first: every_month(16), pairs: 1103, window: phone },
  Game { fair: 12, first: [0, 2, 4, 6, 8], pairs: 644, window: smallest_phone },
  Game { fair: 15, first: [0, 2, 6], second: [1, 3, 4], pairs: 340, window: desktop },
  Game { fair: 18, first: [1, 2, 6], second: [0, 3, 4, 5], pairs: 607, window: smallest_phone },
]

test "every pair is drawn apart from the rest, and parades under its own family's flag" {
  set_time_limit(480s)
  measured = games[each(0..games.size)]
  tab = open_window(measured.window.0, measured.window.1)
  go_to_fair(tab, measured.fair)
  start(tab)
  tab.press("p")
  (months, by) =
    (tab.count(css(".month")), if measured.second.is_empty() { Input.buttons } else { Input.keys })
  play_to(tab, months - 1, measured.first, measured.second, by)
  expect_all_seen(tab, measured.pairs, ".today")
  play_to(tab, months, by: by)
  expect_all_seen(tab, measured.pairs, ".flag, .scene button")
  expect_under_flags(tab, measured.first.size + measured.second.size)
  expect_crowned(tab, measured.first.size + measured.second.size)
}
