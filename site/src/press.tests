// A press counts when it goes down, in the month that's showing then.
import test_tabs { BrowserTab, css, wait }

import ./playing { open_game, start, text_of, this_month }

with test_tabs

type Pointer = mouse | finger

const big_button = ".big"
const todays_leaf = ".month[aria-current]"

fn put_down(tab: BrowserTab, pointer: Pointer, selector: Str) {
  box = tab.bounding_box(css(selector))
  (x, y) = (box.width / 2.0, box.height / 2.0)
  if pointer == :finger { return tab.finger_down(css(selector), x, y) }
  tab.point_at(css(selector), x, y)
  tab.pointer_down()
}

fn lift(tab: BrowserTab, pointer: Pointer) {
  if pointer == :finger { tab.finger_up() } else { tab.pointer_up() }
}

fn released(tab: BrowserTab) -> Text { text_of(tab, ".month.pressed .name") }

// The leaves and the buttons keep still, so that a pointer lands where it's aimed.
fn open_still_game() -> BrowserTab {
  tab = open_game()
  tab.set_reduced_motion(true)
  tab.set_frame_rate(10)
  tab
}

test "a press that goes down in April and comes up in May releases only April" {
  set_time_limit(120s)
  (pointer, target) = (each(Pointer.mouse, Pointer.finger), each(big_button, todays_leaf))
  tab = open_still_game()
  start(tab)
  wait(5500ms)
  expect this_month(tab) == "Apr"
  put_down(tab, pointer, target)
  wait(1s)
  lift(tab, pointer)
  expect this_month(tab) == "May" and released(tab) == "Apr"
  expect text_of(tab, "#promised, #presses") == "13 | 1"
  put_down(tab, pointer, target)
  lift(tab, pointer)
  expect text_of(tab, "#promised, #presses") == "21 | 2"
}

test "a press that goes down before the first month releases nothing, and Enter then does" {
  tab = open_still_game()
  tab.click("Start the calendar")
  expect tab.is_visible("Get ready…")
  put_down(tab, :mouse, big_button)
  wait(2s)
  lift(tab, :mouse)
  expect this_month(tab) == "Mar" and released(tab) == ""
  tab.press_in(css(big_button), "enter")
  expect released(tab) == "Mar" and text_of(tab, "#promised") == "21"
}

test "a finger that goes down in October and is lifted in the parade leaves the parade alone" {
  set_time_limit(120s)
  (width, height) = each((1280, 800), (320, 568), (390, 844))
  tab = open_still_game()
  tab.resize(width, height)
  start(tab)
  for month in 0..7 {
    if month == 1 { tab.press("space") }
    tab.press("right")
  }

  put_down(tab, :finger, big_button)
  wait(5s)
  lift(tab, :finger)
  expect text_of(tab, ".result h2") == "4 pairs short" and text_of(tab, ".flag") == "13 | 1"
  expect tab.count(css(".dim")) == 0 and tab.is_focused(css(".result h2"))
}

test "holding Enter down releases only one pair" {
  tab = open_game()
  start(tab)
  tab.key_down("enter")
  wait(3s)
  tab.key_repeat("enter")
  tab.key_up("enter")
  expect this_month(tab) == "Apr" and released(tab) == "Mar"
}
