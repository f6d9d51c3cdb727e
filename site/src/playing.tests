// Steps that the page tests share.
import test_tabs { BrowserTab, css, open_blank_tab, open_tab, wait }

// The simulated browser has no sound, so turning that off keeps a test out of the slower real one.
pub fn open_game(address: Str = "/") -> BrowserTab {
  tab = open_tab(address)
  tab.store(:local, "settings", `{"has_sound": false}`)
  tab
}

pub fn open_fair(number: Int) -> BrowserTab {
  tab = open_game()
  go_to_fair(tab, number)
  tab
}

// Nothing moves in this window, so a box is where it ends up and a pointer lands where it's aimed.
// A touch screen has larger buttons. Fewer frames make a wait quicker.
pub fn open_window(
  width: Int = 1280,
  height: Int = 800,
  has_touch: Bool = false,
  frame_rate: Int = 10,
) -> BrowserTab {
  tab = open_blank_tab()
  if has_touch { tab.add_touch_screen() }
  tab.store(:local, "settings", `{"has_sound": false}`)
  tab.set_reduced_motion(true)
  tab.set_frame_rate(frame_rate)
  tab.resize(width, height)
  tab.visit("/")
  tab
}

pub fn start(tab: BrowserTab) {
  tab.click("Start the calendar")
  wait(1600ms)
}

// What a player presses, and ends a month with. The keys are Space for one breed, 1 and 2 for two,
// and the right arrow. `space` keeps to Space with two breeds too, and so follows the pencil.
pub type Input = buttons | keys | space

// A plan is written as the months in which to press, where the first month is 0. In a double order,
// the second breed has a list of its own.
//
// This plays a plan from the start to the parade, and waits until that takes clicks.
pub fn play(tab: BrowserTab, first: [Int], second: [Int] = [], by: Input = :buttons) {
  start(tab)
  play_to(tab, tab.count(css(".month")), first, second, by)
  wait(1100ms)
}

// This goes on with a plan as far as a month, and makes that month's press too. The month after the
// last is the parade. It uses keys unless it's told not to, since a click may scroll the page.
pub fn play_to(
  tab: BrowserTab,
  last: Int,
  first: [Int] = [],
  second: [Int] = [],
  by: Input = :keys,
) {
  (now, is_double) = (tab.count(css(".month.past")), tab.count(css(".big")) == 2)
  is_taken = tab.count(css(".pressed[aria-current]")) == 1
  for month in now..=last {
    if month == now and is_taken { continue }
    if month > now {
      if by == :buttons { tab.click("Next month") } else { tab.press("right") }
    }

    if first.has(month) {
      release(tab, if is_double { 1 } else { none }, by)
    }

    if second.has(month) { release(tab, 2, by) }
  }
}

// There's no side to choose with one breed.
fn release(tab: BrowserTab, side: Int?, by: Input) {
  match (by, side) {
    (:buttons, none) => tab.click("Release a pair")
    (:buttons, some(number)) => tab.click(css(".big:nth-child({number})"))
    (:keys, some(number)) => tab.press("{number}")
    else => tab.press("space")
  }
}

pub fn every_month(count: Size) -> List<Int> { List.filled_by(count, month => month) }

// The first fair is number 1.
pub fn go_to_fair(tab: BrowserTab, number: Int) {
  tab.click(css("#place"))
  tab.click(css(".fair:nth-child({number})"))
}

// The choice is a breed's title, or "Two breeds".
pub fn go_to_market(tab: BrowserTab, choice: Str) {
  tab.click(css("#place"))
  tab.click(choice)
}

pub fn click_month(tab: BrowserTab, month: Int) {
  tab.click(css(".calendar li:nth-child({month + 1}) .month"))
}

pub fn text_of(tab: BrowserTab, selector: Str) -> Text { tab.texts(css(selector)).join(" | ") }

pub fn this_month(tab: BrowserTab) -> Text { text_of(tab, ".month[aria-current] .name") }

// The months that have been pressed, as in "Apr Jun". With two breeds, each has its breed's
// initial, as in "Mar L May P".
pub fn released(tab: BrowserTab) -> Text {
  tab.texts(css(".month.pressed :is(.name, .half:not(.passed-over) .initial)")).join(" ")
}

// The months that are penciled in, written as `released` writes them.
pub fn penciled(tab: BrowserTab) -> Text {
  marks = "li:has([aria-pressed=true]) .name, .half[aria-pressed=true] .initial"
  tab.texts(css(marks)).join(" ")
}

// Each fair's ribbon as the picker shows it, or "" if it has none.
pub fn medals(tab: BrowserTab) -> List<Text> {
  tab.click(css("#place"))
  shown = List.filled_by(tab.count(css(".fair")), fair => {
    tab.attribute(css(".fair:nth-child({fair + 1}) .medal"), "aria-label") else ""
  })

  tab.click("Close")
  shown
}

// In a double order, side 1 is the first breed and side 2 the second, as their keys are.
pub fn worth_button(month: Int, side: Int) -> Text {
  css(".calendar li:nth-child({month + 1}) .half:nth-of-type({side})")
}

// The selector of a double order's first rule picture, which is 0, or its second.
pub fn rule_picture(row: Int) -> Text {
  if row == 0 { ".life:has(+ .life)" } else { ".life + .life" }
}

// The place, the counts, the breeds, the months and par.
pub fn order_shown(tab: BrowserTab) -> Text {
  "{text_of(tab, "#place, .wanted strong, .rule b")} | {tab.count(css(".month"))} | {text_of(tab, "#par")}"
}
