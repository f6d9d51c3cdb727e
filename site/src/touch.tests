// A fingertip is wide, so the browser may give a button a touch whose middle is outside it.
import random
import test_tabs { BrowserTab, css, wait }

import ./playing { go_to_fair, open_window, start, text_of, this_month }

with test_tabs

fn open_phone() -> BrowserTab { open_window(390, 844, has_touch: true) }

fn touch_below(tab: BrowserTab, selector: Str) {
  box = tab.bounding_box(css(selector))
  tab.finger_down(css("html"), box.x + box.width / 2.0, box.y + box.height + 3.0)
}

test "a touch just below the big button releases April alone, though it's lifted in May" {
  set_time_limit(120s)
  is_skipped = each(true, false)
  tab = open_phone()
  start(tab)
  tab.press("right")
  if not is_skipped { wait(2800ms) }
  touch_below(tab, ".big")
  if is_skipped { tab.press("right") } else { wait(500ms) }
  expect this_month(tab) == "May"
  tab.finger_up()
  expect text_of(tab, "#promised, #presses, .advice") == "13 | 1 | You need 5 more."
}

test "a touch just below the big button releases nothing, if it goes down before the first month" {
  tab = open_phone()
  tab.click("Start the calendar")
  wait(1450ms)
  expect tab.is_visible("Get ready…")
  touch_below(tab, ".big")
  wait(300ms)
  tab.finger_up()
  expect this_month(tab) == "Mar" and text_of(tab, "#promised, #presses") == "0 | 0"
}

test "a touch just below a breed's button releases March alone, though it's lifted in April" {
  tab = open_phone()
  go_to_fair(tab, 13)
  start(tab)
  touch_below(tab, ".big:first-child")
  tab.press("right")
  tab.finger_up()
  expect this_month(tab) == "Apr" and text_of(tab, ".promised, #presses") == "21 | 0 | 1"
}

// A place from 3 pixels inside one of a span's ends to 9 outside it, or else anywhere along it.
fn draw_place(edit rng: random.Rng, from: F64, length: F64, is_at_end: Bool) -> F64 {
  if not is_at_end { return from + rng.float() * length }
  outside = rng.float() * 12.0 - 3.0
  if rng.below(2) == 0 { from - outside } else { from + length + outside }
}

test "wherever a touch lands, it releases its own month as it goes down or nothing, and lifting it releases nothing" {
  set_time_limit(120s)
  ((width, height), fair) = (each((390, 844), (844, 390)), each(12, 18))
  var rng = random.new(u64(width + fair)), hits = 0
  tab = open_window(width, height, has_touch: true)
  go_to_fair(tab, fair)
  for _ in 0..4 {
    start(tab)
    for _ in 0..8 {
      // These are the buttons that release a pair now, and those that will when it's lifted.
      boxes = tab.bounding_boxes(css(".big, [aria-current], li:has([aria-current]) + li"))
      (box, is_at_side) = (boxes[rng.below(boxes.size)], rng.below(3) == 0)
      x = draw_place(edit rng, box.x, box.width, is_at_side).clamp(1.0, F64(width - 1))
      y = draw_place(edit rng, box.y, box.height, not is_at_side).clamp(1.0, F64(height - 1))
      (month, before) = (this_month(tab), tab.texts(css(".pressed .name")))
      tab.finger_down(css("html"), x, y)
      after = tab.texts(css(".pressed .name"))
      expect after == before or after == before + [month]
      hits += after.size - before.size
      tab.press("right")
      tab.finger_up()

      // It may have been a tap on "Start over".
      if tab.is_visible("Start the calendar") { break }
      expect tab.texts(css(".pressed .name")) == after
    }

    tab.press("r")
  }

  expect hits >= 5
}

test "a tap just outside a button still pencils a month in, and starts the calendar" {
  tab = open_phone()
  for target in ["li:first-child .month", ".big"] {
    touch_below(tab, target)
    tab.finger_up()
  }

  expect tab.count(css(".month[aria-pressed=true]")) == 1 and tab.is_visible("Get ready…")
}
