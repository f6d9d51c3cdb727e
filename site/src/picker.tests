import test_tabs { BrowserTab, css, wait }

import ./playing {
  every_month, go_to_fair, go_to_market, open_fair, open_game, play, start, text_of, this_month,
}

with test_tabs

test "a fair that's chosen brings its own order, breed and calendar" {
  tab = open_fair(6)
  expect text_of(tab, "#place") == "6. Haystack Show" and text_of(tab, ".wanted strong") == "51"
  expect text_of(tab, ".month .worth") == "41 | 28 | 19 | 13 | 9 | 6 | 4 | 3 | 2 | 1 | 1 | 1"
  expect tab.has_text(css(".rule"), "first new pair at 3 months old")
}

test "the picker pauses a game, and choosing a fair ends it" {
  tab = open_game()
  start(tab)
  tab.click("Release a pair")
  tab.click(css("#place"))
  wait(10s)
  tab.press("escape")
  expect this_month(tab) == "Mar" and tab.is_visible("Resume")
  go_to_fair(tab, 2)
  expect text_of(tab, "#presses") == "0" and tab.is_visible("Start the calendar")
  start(tab)
  wait(3s)
  expect this_month(tab) == "Dec"
}

test "the open market has an order for the chosen breed, and gives no fair a ribbon" {
  tab = open_game()
  go_to_market(tab, "Quicksilver")
  expect text_of(tab, "#place") == "Open market"

  // This breed doubles, so the months to press are the order's binary digits.
  wanted = text_of(tab, ".wanted strong").to_int() else panic("the order isn't a number")
  play(tab, every_month(9).filter(month => ((wanted >> (8 - month)) & 1) == 1))
  expect tab.is_visible("Blue ribbon!") and tab.is_visible("Surprise order")
  expect tab.stored(:local, "progress") is none

  // The next order is a new one, for the same breed.
  tab.click("Surprise order")
  expect text_of(tab, ".rule b") == "Quicksilver." and text_of(tab, ".wanted strong") != "{wanted}"
  tab.press("space")
  expect text_of(tab, ".big") == "Get ready…"
}

test "after a fair is chosen, Space starts the calendar" {
  tab = open_fair(2)
  tab.press("space")
  expect text_of(tab, ".big") == "Get ready…" and not tab.is_visible("Choose a fair")
}

// A double order has two big buttons, which say it under their breeds' names.
fn expect_getting_ready(tab: BrowserTab, is_double: Bool) {
  if is_double {
    expect text_of(tab, ".big small") == "Get ready… | Get ready…"
  } else {
    expect text_of(tab, ".big") == "Get ready…"
  }
}

test "whatever was showing, and however an order is picked, Space then starts the calendar" {
  set_time_limit(120s)
  tab = open_game()
  match each("planning", "ready", "running", "parade") {
    "ready" => tab.click("Start the calendar")
    "running" => start(tab)
    "parade" => play(tab, [1, 3])
    else => {}
  }

  tab.click(css("#place"))
  choice = each(css(".fair:nth-child(1)"), css(".fair:nth-child(2)"), "Quicksilver", "Two breeds")
  match each("click", "enter", "space") {
    "click" => tab.click(choice)
    key => tab.press_in(choice, key)
  }

  expect text_of(tab, ".big") == "Start the calendar"
  tab.press("space")
  expect_getting_ready(tab, is_double: choice == "Two breeds")
  expect not tab.is_visible("Choose a fair")
}

test "Space starts the calendar after Try again, Show me par, Next fair and Start over" {
  (fair, presses, way) = each(
    (1, 1, "Try again"),
    (1, 1, "Show me par"),
    (1, 2, "Next fair"),
    (12, 5, "Next fair"),
    (1, 0, "Start over"),
  )
  tab = open_fair(fair)
  winning: List<Int> = if fair == 1 { [1, 3] } else { [0, 2, 4, 6, 8] }
  if presses == 0 { start(tab) } else { play(tab, winning[..presses]) }
  tab.click(way)
  tab.press("space")
  expect_getting_ready(tab, is_double: fair == 12)
}

test "closing the picker with no choice leaves the focus on its button" {
  tab = open_game()
  tab.click(css("#place"))
  tab.press("escape")
  expect tab.is_focused(css("#place"))
}
