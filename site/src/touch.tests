// A fingertip is wide, so the browser may give a button a touch whose middle is outside it.
import test_tabs { BrowserTab, css, wait }

import ./playing { go_to_fair, open_window, start, text_of, this_month }

with test_tabs

fn open_phone() -> BrowserTab { open_window(390, 844, has_touch: true) }

fn touch_below(tab: BrowserTab, selector: Str) {
  box = tab.bounding_box(css(selector))
  tab.finger_down(css("html"), box.x + box.width / 2.0, box.y + box.height + 3.0)
}

test "a touch just below the big button releases April alone, though it's lifted in May" {
  set_time_limit(120s)
  is_skipped = each(true, false)
  tab = open_phone()
  start(tab)
  tab.press("right")
  if not is_skipped { wait(2800ms) }
  touch_below(tab, ".big")
  if is_skipped { tab.press("right") } else { wait(500ms) }
  expect this_month(tab) == "May"
  tab.finger_up()
  expect text_of(tab, "#promised, #presses, .advice") == "13 | 1 | You need 5 more."
}

test "a touch just below the big button releases nothing, if it goes down before the first month" {
  tab = open_phone()
  tab.click("Start the calendar")
  wait(1450ms)
  expect tab.is_visible("Get ready…")
  touch_below(tab, ".big")
  wait(300ms)
  tab.finger_up()
  expect this_month(tab) == "Mar" and text_of(tab, "#promised, #presses") == "0 | 0"
}

test "a touch just below a breed's button releases March alone, though it's lifted in April" {
  tab = open_phone()
  go_to_fair(tab, 13)
  start(tab)
  touch_below(tab, ".big:first-child")
  tab.press("right")
  tab.finger_up()
  expect this_month(tab) == "Apr" and text_of(tab, ".promised, #presses") == "21 | 0 | 1"
}
