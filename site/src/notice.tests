// What each notice says, how long it lasts and where it hangs. turn.tests has which presses get
// one.
import random
import test_tabs { BrowserTab, becomes_true, css, open_blank_tab, wait }

import ./breed { Breed }
import ./playing {
  go_to_fair, medals, open_game, open_window, order_shown, play, play_to, start, text_of,
  this_month,
}
import ./totals { pars_by_totals }
import ./windows { windows }

with test_tabs

const refusal = "That link isn't an order that the market can take."
const no_plan = "No plan can fill that link's order."
const no_contest = "That link's breeds don't compete. Try other counts."

const miswritten: List<Text> = [
  "200-ferret", "0-pisan", "1.5-lop", "pisan", "20-lop-30-lop", "20-lop-30-pisan-40-dandy", "",
  "%ff-%", "+5-pisan", "50-pisna", "5-pisan-3-pisan",
]

const unusable: List<(Text, Text)> = miswritten.map(link => (copy link, copy refusal)) + [
  ("610-pisan", no_plan),
  ("99999999999999999999999-pisan", no_plan),
  ("232-pisan-1-lop", no_plan),
  ("50-pisan-20-lop", no_contest),
  ("89-pisan-19-lop", no_contest),
]

test "a link that can't be used gives an ordinary visit, with a notice that says why" {
  (link, reason) = unusable[each(0..unusable.size)]
  tab = open_game("/?order={link}")
  expect order_shown(tab) == "1. Village Green | 18 | Pisan Classic. | 8 | 2"
  expect tab.texts(css(".toast span")) == [reason] and tab.address() == "/"
  tab.press("space")
  expect text_of(tab, ".big") == "Get ready…"
}

test "whatever two counts a link has, its notice agrees with a search of every plan" {
  set_time_limit(120s)
  (first, second) = (Breed.all[each(0..6)], Breed.all[each(0..6)])
  months: Size = if [first, second].has(:quicksilver) { 9 } else { 11 }
  pars = pars_by_totals([first.worths(months), second.worths(months)])
  var rng = random.new(u64(6 * Int(first) + Int(second)))
  tab = open_game()

  // Thirty more zeros make a count too large for an Int.
  for (most, zeros) in [(3, 0), (20, 0), (60, 0), (60, 0), (150, 0), (400, 0), (3, 30)] {
    (a, b) = (rng.below(most), rng.below(most))
    found = if zeros > 0 { none } else { pars.get((a, b)) }
    expected: List<Text> = match found {
      _ if first == second or a == 0 or b == 0 => [refusal]
      none => [no_plan]
      some(par) if par == pars[(a, 0)] + pars[(0, b)] => [no_contest]
      some(_) => []
    }

    digits = "{b}" + "0".repeat(zeros)
    tab.visit("/?order={a}-{first.name}-{digits}-{second.name}")
    expect tab.texts(css(".toast span")) == expected
  }
}

test "a link for two breeds that compete opens at the market, with no notice" {
  tab = open_game("/?order=100-pisan-50-lop")
  expect text_of(tab, "#place, .wanted strong") == "Open market | 100 | 50"
  expect tab.count(css(".toast")) == 0
}

test "a refused link's notice waits for its tab to be seen, and then goes after ten seconds" {
  tab = open_blank_tab()
  tab.hide()
  tab.visit("/?order=200-ferret")
  wait(1m)
  tab.show()
  wait(9s)
  expect tab.is_visible(refusal)
  wait(2s)
  expect not tab.is_visible(refusal)
}

test "after a link that's refused, the season goes on from where it was" {
  tab = open_game()
  tab.store(:local, "progress", `{"ribbons": {"green": "blue"}}`)
  tab.visit("/?order=200-ferret")
  expect text_of(tab, "#place") == "2. Market Cross" and tab.is_visible(refusal)
}

const styles: [u8] = embed "../style.css"

// The selectors of the rules in style.css that set one of these.
fn selectors_setting(properties: [Text]) -> List<Text> {
  var found = List<Text>()
  for rule in styles.utf8_lossy().split('}') {
    (head, some(body)) = rule.cut_last('{') else continue
    selector = head.lines().last() else panic("a rule has no selector")
    if not selector.starts_with("@") and properties.any(name => body.contains(name)) {
      found.push(selector.trim())
    }
  }

  found
}

// A test can't read an element's colors, so this asks which of our rules reach it.
test "a ribbon that can't be saved gets a notice, which keeps its own colors" {
  tab = open_game()
  tab.set_storage_full(true)
  play(tab, [1, 3])
  expect tab.has_text(css(".toast"), "couldn't be saved")
  tab.hover("Dismiss")
  notice = ":is(.toast, .toast *)"
  ours = selectors_setting(["background", "color", "opacity"])
  expect ours.any(selector => tab.count(css("main button:is({selector})")) > 0)
  expect ours.filter(selector => tab.count(css("{notice}:is({selector})")) > 0) == []
  tab.click("Dismiss")
  expect medals(tab)[0] == "Blue ribbon"
}

test "the notice that changes couldn't be saved hangs over the meadow, clear of the big button" {
  set_time_limit(120s)
  (width, height) = each((390, 844), (1280, 800))
  tab = open_window(width, height)
  tab.store(:local, "settings", `{"has_sound": true}`)
  tab.set_storage_full(true)
  start(tab)
  tab.click("Sound")
  (notice, meadow) = (tab.bounding_box(css(".toast")), tab.bounding_box(css(".scene")))
  expect notice.y >= meadow.y and notice.y + notice.height <= meadow.y + meadow.height
  tab.press("right")
  tab.tap("Release a pair")
  expect text_of(tab, "#promised") == "13"
  expect tab.is_visible("Your changes couldn't be saved on this device.")
}

test "a failed save's notice stays until it's dismissed or a save works, and each failure brings it back" {
  tab = open_game()
  tab.set_storage_full(true)
  for pace in ["Steady", "Brisk"] { tab.click("Pace: {pace}") }
  wait(1m)
  expect tab.has_text(css(".toast"), "couldn't be saved")
  tab.click("Dismiss")
  expect tab.count(css(".toast")) == 0
  tab.click("Pace: Slow")
  expect tab.has_text(css(".toast"), "couldn't be saved")
  tab.set_storage_full(false)
  tab.click("Pace: Steady")
  expect tab.count(css(".toast")) == 0
}

test "only the newest notice shows, and an older one comes back for the time that it has left" {
  tab = open_game("/?order=610-pisan")
  start(tab)
  expect becomes_true(4s, () => this_month(tab) == "Apr")
  tab.press("space")
  expect text_of(tab, ".toast span") == "The month was turning, so nothing was released."
  wait(3500ms)
  expect text_of(tab, ".toast span") == "No plan can fill that link's order."
  wait(3s)
  expect tab.count(css(".toast")) == 0
}

const any_notice = ".toast, #notices:has(p)"

// Just this notice shows. It's whole, on the meadow, and covers no month, no button and no other
// notice.
fn expect_notice(tab: BrowserTab, words: Str) {
  expect text_of(tab, any_notice).contains(words)
  (notice, meadow) = (tab.bounding_box(css(any_notice)), tab.bounding_box(css(".scene")))
  expect notice.x >= meadow.x and notice.x + notice.width <= meadow.x + meadow.width
  expect notice.y >= meadow.y and notice.y + notice.height <= meadow.y + meadow.height
  expect not tab.overflows_horizontally(css(any_notice))
  needed = tab.bounding_boxes(css("button:not(.toast *, #notices *), .month, .today, .slip"))
  expect not needed.any(box => box.overlaps(notice))
}

test "in any window and at any point in a game, no notice covers a month or a button" {
  set_time_limit(120s)
  sizes = windows + [(1280, 800), (650, 660), (320, 440)]
  (width, height) = sizes[each(0..sizes.size)]
  tab = open_window(width, height, has_touch: true)
  tab.set_storage_full(true)

  // These fairs leave the meadow the least room.
  for (fair, link) in [(12, "200-ferret"), (18, "50-pisan-20-lop")] {
    tab.visit("/?order={link}")
    expect_notice(tab, "That link")
    notice = tab.bounding_box(css(".toast"))
    expect notice.x >= 0.0 and notice.x + notice.width <= F64(width) and notice.y >= 0.0
    go_to_fair(tab, fair)
    expect_notice(tab, "That link")
    start(tab)
    expect_notice(tab, "That link")
    tab.click("Pace: Steady")
    expect_notice(tab, "couldn't be saved")
    tab.scroll_by(css("h1"), 0.0, 400.0)
    expect_notice(tab, "couldn't be saved")
    month = this_month(tab)
    expect becomes_true(4s, () => this_month(tab) != month)
    tab.press("space")
    expect_notice(tab, "The month was turning")

    // In the shortest window, the meadow and its notice have scrolled out of a pointer's reach.
    tab.press_in("Dismiss", "enter")

    // A dialog's buttons lie over the meadow.
    tab.click(css("#place"))
    expect tab.texts(css(any_notice)) == []
    tab.press("escape")
    play_to(tab, tab.count(css(".month")))
    expect tab.is_visible("Try again")
    expect_notice(tab, "couldn't be saved")
    tab.scroll_by(css("h1"), 0.0, 400.0)
    expect_notice(tab, "couldn't be saved")
  }
}
