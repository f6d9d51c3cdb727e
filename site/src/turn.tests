// When the calendar turns by itself, the screen shows the old month for a little longer. These
// press in the very frame of a turn, which no screen can be showing yet.
import test_tabs { BrowserTab, becomes_true, css, wait }

import ./playing {
  go_to_fair, open_fair, open_game, open_window, play_to, released, start, text_of, this_month,
  worth_button,
}

with test_tabs

const turning = "The month was turning, so nothing was released."

// Presses in October and November of year 1 and in January, and goes on to July of year 2.
fn open_in_july() -> BrowserTab {
  tab = open_game("/?order=434-pisan")
  start(tab)
  play_to(tab, 9, [0, 1, 3])
  expect text_of(tab, ".today strong, #promised, #presses") == "July, year 2 | 432 | 3"
  tab
}

test "Space before September has been drawn releases nothing, says so, and leaves September free" {
  tab = open_in_july()
  tab.press("right")
  expect becomes_true(4s, () => this_month(tab) == "Sep")
  tab.press("space")
  expect text_of(tab, "#promised, #presses") == "432 | 3" and tab.is_visible(turning)
  wait(200ms)
  tab.press("space")
  expect text_of(tab, "#promised, #presses") == "433 | 4"
  wait(2700ms)
  expect tab.is_visible(turning)
  wait(200ms)
  expect not tab.is_visible(turning)
}

test "a press straight after ending the month by hand counts for the new month" {
  tab = open_in_july()
  if each(false, true) { tab.click("Next month") } else { tab.press("right") }
  tab.press("space")
  expect text_of(tab, ".today strong, #promised, #presses") == "August, year 2 | 434 | 4"
  expect tab.count(css(".toast")) == 0
  wait(10s)
  expect tab.is_visible("Blue ribbon!")
}

test "the right arrow ends a month that hasn't been drawn, and a press then counts at once" {
  tab = open_game()
  start(tab)
  expect becomes_true(4s, () => this_month(tab) == "Apr")
  for key in ["right", "space"] { tab.press(key) }
  expect this_month(tab) == "May" and text_of(tab, "#promised, #presses") == "8 | 1"
  expect tab.count(css(".toast")) == 0
}

test "Space or a breed's key gets the notice at a turn even with a modifier, and no other key does" {
  (fair, key, is_press) = each(
    (1, "shift+space", true),
    (13, "ctrl+2", true),
    (1, "1", false),
    (13, "3", false),
    (13, "ctrl+p", false),
  )
  tab = open_fair(fair)
  start(tab)
  tab.focus("Pause")
  expect becomes_true(4s, () => this_month(tab) == "Apr")
  tab.press(key)
  expect text_of(tab, "#presses") == "0" and tab.is_visible(turning) == is_press
}

type Way = space | digit | spoken_click | enter | mouse | finger

const first_big_button = "#big-button"
const todays_first_worth = "button[aria-current], [aria-current] .half:first-of-type"

// Village Green and Twin Oaks both run from March to October. Month 8 is the parade.
fn open_before_turn(fair: Int, next_month: Int) -> BrowserTab {
  tab = open_window(frame_rate: 20)
  go_to_fair(tab, fair)

  // Space has a breed to release before each turn, and none after it.
  if fair == 13 {
    for month in [2, 7] { tab.click(worth_button(month, 1)) }
  }

  if next_month == 0 {
    tab.click("Start the calendar")
  } else {
    start(tab)
    play_to(tab, next_month - 1)
  }

  tab
}

// Aims at the target as it is now, and presses as the calendar turns, whatever is there by then.
fn press_at_turn(tab: BrowserTab, way: Way, target: Str) {
  (box, month) = (tab.bounding_box(css(target)), this_month(tab))
  (x, y) = (box.x + box.width / 2.0, box.y + box.height / 2.0)
  if way == :enter { tab.focus(css(target)) }
  if way == :mouse { tab.point_at(css("html"), x, y) }
  expect becomes_true(4s, () => this_month(tab) != month)
  match way {
    :space => tab.press("space")
    :digit => tab.press("1")
    :spoken_click => tab.fire_event(css(target), "click")
    :enter => tab.press("enter")
    :mouse => tab.pointer_down()
    :finger => tab.finger_down(css("html"), x, y)
  }

  wait(300ms)
  if way == :mouse { tab.pointer_up() }
  if way == :finger { tab.finger_up() }
}

test "however it's made, a press at a turn releases nothing, and is told of unless the game hadn't begun" {
  set_time_limit(120s)
  (fair, next_month) = (each(1, 13), each(0, 3, 8))
  var presses: List<(Way, Text)> = [(:space, first_big_button)]
  if fair == 13 { presses.push((:digit, first_big_button)) }
  if next_month < 8 { presses.push((:spoken_click, first_big_button)) }
  for way in [Way.enter, :mouse, :finger] {
    presses.push((way, first_big_button))
    if next_month > 0 { presses.push((way, todays_first_worth)) }
  }

  (way, target) = presses[each(0..presses.size)]
  tab = open_before_turn(fair, next_month)
  press_at_turn(tab, way, target)
  expect tab.count(css(".month.pressed")) == 0
  expect tab.texts(css(".toast span")) == if next_month == 0 { [] } else { [turning] }

  // Once it has been drawn, the month is free, and the parade takes no notice of a press.
  if next_month > 0 { tab.click("Dismiss") }
  if next_month < 8 {
    tab.click(css(first_big_button))
  } else {
    for key in ["space", "1"] { tab.press(key) }
  }

  expect tab.count(css(".pressed[aria-current]")) == if next_month < 8 { 1 } else { 0 }
  expect tab.count(css(".toast")) == 0
}

test "Pause works at a turn, and isn't taken for a press" {
  way = each(Way.enter, Way.mouse)
  tab = open_before_turn(1, 3)
  press_at_turn(tab, way, ".controls .row:last-child button:first-child")
  expect tab.is_visible("Paused") and tab.count(css(".toast")) == 0

  // The month is still drawn while the game is paused.
  tab.press("space")
  expect released(tab) == "Jun"
}
