// A press counts when it goes down, in the month that's showing then.
import random
import test_tabs { BrowserTab, css, wait }

import ./playing {
  go_to_fair, open_game, open_window, play_to, released, start, text_of, this_month,
}

with test_tabs

type Pointer = mouse | finger

const big_button = ".big"
const todays_leaf = ".month[aria-current]"

fn put_down(tab: BrowserTab, pointer: Pointer, selector: Str) {
  box = tab.bounding_box(css(selector))
  (x, y) = (box.width / 2.0, box.height / 2.0)
  if pointer == :finger { return tab.finger_down(css(selector), x, y) }
  tab.point_at(css(selector), x, y)
  tab.pointer_down()
}

fn lift(tab: BrowserTab, pointer: Pointer) {
  if pointer == :finger { tab.finger_up() } else { tab.pointer_up() }
}

test "a press that goes down in April and comes up in May releases only April" {
  set_time_limit(120s)
  (pointer, target) = (each(Pointer.mouse, Pointer.finger), each(big_button, todays_leaf))
  tab = open_window(frame_rate: 5)
  start(tab)
  wait(5500ms)
  expect this_month(tab) == "Apr"
  put_down(tab, pointer, target)
  wait(1s)
  lift(tab, pointer)
  expect this_month(tab) == "May" and released(tab) == "Apr"
  expect text_of(tab, "#promised, #presses") == "13 | 1"
  put_down(tab, pointer, target)
  lift(tab, pointer)
  expect text_of(tab, "#promised, #presses") == "21 | 2"
}

test "a press that goes down before the first month releases nothing, and Enter then does" {
  tab = open_window(frame_rate: 5)
  tab.click("Start the calendar")
  expect tab.is_visible("Get ready…")
  put_down(tab, :mouse, big_button)
  wait(2s)
  lift(tab, :mouse)
  expect this_month(tab) == "Mar" and released(tab) == ""
  tab.press_in(css(big_button), "enter")
  expect released(tab) == "Mar" and text_of(tab, "#promised") == "21"
}

test "a finger that goes down in October and is lifted in the parade leaves the parade alone" {
  set_time_limit(120s)
  (width, height) = each((1280, 800), (320, 568), (390, 844))
  tab = open_window(width, height, frame_rate: 5)
  start(tab)
  play_to(tab, 7, [1])
  put_down(tab, :finger, big_button)
  wait(5s)
  lift(tab, :finger)
  expect text_of(tab, ".result h2") == "4 pairs short" and text_of(tab, ".flag") == "13 | 1"
  expect tab.count(css(".dim")) == 0 and tab.is_focused(css(".result h2"))
}

test "holding Enter down releases only one pair" {
  tab = open_game()
  start(tab)
  tab.key_down("enter")
  wait(3s)
  tab.key_repeat("enter")
  tab.key_up("enter")
  expect this_month(tab) == "Apr" and released(tab) == "Mar"
}

test "a double click releases one pair, and on Start it releases none" {
  tab = open_game()
  tab.double_click(css(".big"))
  wait(2s)
  expect text_of(tab, "#presses") == "0"
  tab.double_click(css(".big"))
  expect text_of(tab, "#presses") == "1" and text_of(tab, "#promised") == "21"
}

test "a press on next month's leaf releases nothing, even if it comes up in that month" {
  pointer = each(Pointer.mouse, Pointer.finger)
  tab = open_window(frame_rate: 5)
  start(tab)
  put_down(tab, pointer, ".calendar li:nth-child(2)")
  tab.press("right")
  lift(tab, pointer)
  expect this_month(tab) == "Apr" and released(tab) == ""
}

test "starting and penciling wait for the press to be let go, and then it releases nothing" {
  set_time_limit(120s)
  (pointer, target) =
    (each(Pointer.mouse, Pointer.finger), each(big_button, "li:first-child .month"))
  tab = open_window(frame_rate: 5)
  before = tab.screen()
  put_down(tab, pointer, target)
  expect tab.screen() == before
  lift(tab, pointer)
  expect tab.is_visible("Get ready…") == (target == big_button)
  expect tab.count(css(".month[aria-pressed=true]")) == if target == big_button { 0 } else { 1 }

  // This time the game begins under it.
  tab.press("r")
  put_down(tab, pointer, target)
  tab.press_in(css(big_button), "enter")
  wait(2s)
  lift(tab, pointer)
  expect this_month(tab) == "Mar" and released(tab) == ""
}

test "a finger that presses doesn't scroll the page, as one before the start does" {
  set_time_limit(120s)
  (is_started, target) = each((true, big_button), (true, todays_leaf), (false, big_button))
  tab = open_window(320, 400, frame_rate: 5)
  if is_started { start(tab) }
  top = tab.bounding_box(css("h1")).y
  put_down(tab, :finger, target)
  tab.finger_move(css(target), 10.0, -120.0)
  tab.finger_up()
  expect (tab.bounding_box(css("h1")).y == top) == is_started
  expect released(tab) == if is_started { "Mar" } else { "" }
}

type Step =
  | pointer_down
  | slide
  | pointer_up
  | space_down
  | space_up
  | enter
  | spoken_click
  | right_click
  | pass_time
  | skip
  | start_over

// These are weighted so that many presses outlast their month, and some their game.
const likely_steps: List<Step> =
  Step.all.list() + [:pointer_down, :pointer_up, :pass_time, :skip, :skip]

// What's being held down, and the months that were showing when a press went down.
type Player { pointer: Pointer? = none, holds_space: Bool = false, months: List<Text> = [] }

fn Player.count_press(edit self, tab: BrowserTab) {
  month = this_month(tab)
  if month != "" and not @months.has(month) { @months.push(month) }
}

fn Player.take_step(edit self, tab: BrowserTab, step: Step, pointer: Pointer, target: Str) {
  is_in_game = tab.is_visible(css(".today"))
  changes_nothing = step is :slide | :pointer_up | :space_up | :right_click
  before = if changes_nothing { tab.screen() } else { "" }
  match step {
    :skip | :pass_time if tab.is_visible("Start the calendar") => {
      tab.press_in(css(big_button), "enter")
      wait(if step == :skip { 1600ms } else { 1s })
    }
    :pointer_down if is_in_game and @pointer is none => {
      @count_press(tab)
      @pointer = pointer
      put_down(tab, pointer, target)
    }
    :space_down if is_in_game and not @holds_space => {
      @count_press(tab)
      @holds_space = true
      tab.key_down("space")
    }
    :enter if is_in_game => {
      @count_press(tab)
      tab.press_in(css(target), "enter")
    }
    :spoken_click if is_in_game and @pointer is none => {
      @count_press(tab)
      tab.fire_event(css(target), "click")
    }
    :right_click if is_in_game and @pointer is none => tab.right_click(css(target))
    :slide if @pointer == :mouse => tab.point_at(css(".scene"), 50.0, 200.0)
    :slide if @pointer == :finger => tab.finger_move(css(".scene"), 50.0, 200.0)
    :pointer_up if @pointer is some(held) => {
      lift(tab, held)
      @pointer = none
    }
    :space_up if @holds_space => {
      tab.key_up("space")
      @holds_space = false
    }
    :pass_time => wait(2s)
    :skip => tab.press("right")
    :start_over => {
      tab.press("r")
      @months = []
    }
    else => return
  }

  if changes_nothing { expect tab.screen() == before }
}

test "however presses are held and mixed, each releases just the month that it went down in" {
  set_time_limit(120s)
  var rng = random.new(u64(each(0..12))), player = Player {}
  tab = open_window(frame_rate: 5)
  start(tab)
  for _ in 0..70 {
    target = if rng.below(2) == 0 and this_month(tab) != "" { todays_leaf } else { big_button }
    step = likely_steps[rng.below(likely_steps.size)]
    player.take_step(tab, step, Pointer.all[rng.below(2)], target)
    expect released(tab) == player.months.join(" ")
  }
}

test "letting go of Space releases nothing, even while the mouse holds the button down" {
  tab = open_window(frame_rate: 5)
  start(tab)
  tab.key_down("space")
  put_down(tab, :mouse, big_button)
  wait(4s)
  tab.key_up("space")
  expect this_month(tab) == "Apr" and released(tab) == "Mar"
}

test "with two breeds, a press counts as it goes down, for the breed that it went down on" {
  set_time_limit(120s)
  pointer = each(Pointer.mouse, Pointer.finger)
  (lops, pisans) = each(
    (".big:last-child", ".big:first-child"),
    ("{todays_leaf} .half:nth-of-type(2)", "{todays_leaf} .half:nth-of-type(1)"),
  )
  tab = open_window(frame_rate: 5)
  go_to_fair(tab, 13)
  start(tab)
  put_down(tab, pointer, lops)
  expect text_of(tab, ".promised") == "0 | 9"
  wait(3500ms)
  lift(tab, pointer)
  expect this_month(tab) == "Apr" and released(tab) == "Mar L"
  put_down(tab, pointer, pisans)
  tab.press("2")
  lift(tab, pointer)
  expect text_of(tab, ".promised") == "13 | 9"
}

test "with a finger on each big button, the one that went down first has the month" {
  tab = open_window(frame_rate: 5)
  go_to_fair(tab, 13)
  start(tab)
  tab.finger_down("Sleepy Lop", 40.0, 20.0)
  tab.finger_down("Pisan Classic", 40.0, 20.0, finger: 2)
  tab.press("right")
  tab.finger_up(finger: 2)
  tab.finger_up()
  expect released(tab) == "Mar L" and text_of(tab, ".promised") == "0 | 9"
}
