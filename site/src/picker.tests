import test_tabs { BrowserTab, css, wait }

import ./playing { click_month, every_month, go_to_fair, go_to_market, medals, open_fair, open_game, play, start, text_of, this_month }

with test_tabs

test "another fair brings its own order, breed and calendar" {
  tab = open_fair(6)
  expect text_of(tab, "#place") == "6. Haystack Show" and text_of(tab, ".wanted strong") == "51"
  expect text_of(tab, ".month .worth") == "41 | 28 | 19 | 13 | 9 | 6 | 4 | 3 | 2 | 1 | 1 | 1"
  expect tab.has_text(css(".rule"), "first new pair at 3 months old")
}

test "a fair keeps its best ribbon, and a reload goes on to the next fair" {
  tab = open_game()
  play(tab, [0])
  expect medals(tab)[0] == "" and not tab.is_visible("Next fair")
  tab.click("Try again")
  play(tab, [1, 4, 5])
  expect medals(tab)[0] == "Red ribbon" and tab.is_visible("Next fair")
  tab.click("Try again")
  play(tab, [1, 3])
  tab.click("Try again")
  play(tab, [1, 4, 6, 7])
  tab.reload()
  expect medals(tab)[0] == "Blue ribbon" and text_of(tab, "#place") == "2. Market Cross"
  tab.click(css("#place"))
  expect text_of(tab, "#blues") == "1 of 18 blue ribbons"
}

test "two tabs that play at once keep each other's ribbons" {
  (first, second) = (open_game(), open_game())
  go_to_fair(second, 2)
  play(first, [1, 3])
  play(second, [1, 6, 8])
  first.click(css("#place"))
  expect text_of(first, "#blues") == "2 of 18 blue ribbons"
}

// Browsers already hold these names, so a fair that's renamed in the source would lose its ribbon.
test "the ribbons that were saved on an earlier visit are shown, each at its own fair" {
  tab = open_game()
  saved = `
    {"ribbons": {
      "green": "blue", "market": "red", "leonardo": "yellow", "mill": "red",
      "tinkers": "blue", "haystack": "yellow", "lantern": "blue", "tulip": "blue",
      "wool": "red", "michaelmas": "red", "mummers": "yellow", "royal": "yellow"
    }}
    `
  tab.store(:local, "progress", saved)
  tab.reload()
  expect medals(tab)[12..] == List<Text>.filled(6, "")
  expect medals(tab)[..12].map(title => title.replace(" ribbon", "")).join(" ")
    == "Blue Red Yellow Red Blue Yellow Blue Blue Red Red Yellow Yellow"
  tab.click(css("#place"))
  expect text_of(tab, "#blues") == "4 of 18 blue ribbons"
}

test "twelve blue ribbons from before the double orders open at Twin Oaks" {
  tab = open_game()
  saved = `
    {"ribbons": {
      "green": "blue", "market": "blue", "leonardo": "blue", "mill": "blue",
      "tinkers": "blue", "haystack": "blue", "lantern": "blue", "tulip": "blue",
      "wool": "blue", "michaelmas": "blue", "mummers": "blue", "royal": "blue"
    }}
    `
  tab.store(:local, "progress", saved)
  tab.reload()
  expect text_of(tab, "#place") == "13. Twin Oaks"
  tab.click(css("#place"))
  expect text_of(tab, "#blues") == "12 of 18 blue ribbons"
  expect text_of(tab, ".fair:nth-child(13) small")
    == "21 pairs · Pisan Classic | 9 pairs · Sleepy Lop"
}

test "a saved ribbon whose name is no fair's isn't counted, and outlasts the next win" {
  tab = open_game()
  tab.store(:local, "progress", `{"ribbons": {"green": "blue", "moon": "blue"}}`)
  tab.reload()
  expect text_of(tab, "#place") == "2. Market Cross"
  play(tab, [1, 6, 8])
  tab.click(css("#place"))
  expect text_of(tab, "#blues") == "2 of 18 blue ribbons"
  expect tab.stored(:local, "progress")
    == `{"ribbons":{"green":"blue","moon":"blue","market":"blue"}}`
}

test "a ribbon won after Show me par is kept, but a game that's under way isn't" {
  tab = open_game()
  play(tab, [0])
  tab.click("Show me par")
  play(tab, [1, 3])
  tab.click("Next fair")
  start(tab)
  tab.click("Release a pair")
  tab.reload()
  expect medals(tab)[0] == "Blue ribbon"
  expect text_of(tab, "#presses") == "0" and tab.is_visible("Start the calendar")
}

test "damaged progress starts the season afresh" {
  tab = open_game()
  tab.store(:local, "progress", `{"ribbons": 7}`)
  tab.reload()
  expect text_of(tab, "#place") == "1. Village Green"
}

test "so does one ribbon that can't be read, among others that can" {
  tab = open_game()
  tab.store(:local, "progress", `{"ribbons": {"green": "blue", "market": "mauve"}}`)
  tab.reload()
  expect text_of(tab, "#place") == "1. Village Green" and medals(tab) == List<Text>.filled(18, "")
}

test "a reload keeps a market order, and loses its plan" {
  tab = open_game()
  go_to_market(tab, "Quicksilver")
  click_month(tab, 1)
  expect tab.count(css(".month[aria-pressed=true]")) == 1
  wanted = text_of(tab, ".wanted strong")
  tab.reload()
  expect text_of(tab, "#place, .wanted strong, .rule b") == "Open market | {wanted} | Quicksilver."
  expect tab.count(css(".month[aria-pressed=true]")) == 0
}

test "the picker pauses a game, and choosing a fair ends it" {
  tab = open_game()
  start(tab)
  tab.click("Release a pair")
  tab.click(css("#place"))
  wait(10s)
  tab.press("escape")
  expect this_month(tab) == "Mar" and tab.is_visible("Resume")
  go_to_fair(tab, 2)
  expect text_of(tab, "#presses") == "0" and tab.is_visible("Start the calendar")
  start(tab)
  wait(3s)
  expect this_month(tab) == "Dec"
}

test "the open market has an order for the chosen breed, and gives no fair a ribbon" {
  tab = open_game()
  go_to_market(tab, "Quicksilver")
  expect text_of(tab, "#place") == "Open market"

  // This breed doubles, so the months to press are the order's binary digits.
  wanted = text_of(tab, ".wanted strong").to_int() else panic("the order isn't a number")
  play(tab, every_month(9).filter(month => ((wanted >> (8 - month)) & 1) == 1))
  expect tab.is_visible("Blue ribbon!") and tab.is_visible("Surprise order")
  expect tab.stored(:local, "progress") is none

  // The next order is a new one, for the same breed.
  tab.click("Surprise order")
  expect text_of(tab, ".rule b") == "Quicksilver." and text_of(tab, ".wanted strong") != "{wanted}"
  tab.press("space")
  expect text_of(tab, ".big") == "Get ready…"
}

test "after a fair is chosen, Space starts the calendar" {
  tab = open_fair(2)
  tab.press("space")
  expect text_of(tab, ".big") == "Get ready…" and not tab.is_visible("Choose a fair")
}

// A double order has two big buttons, which say it under their breeds' names.
fn expect_getting_ready(tab: BrowserTab, is_double: Bool) {
  if is_double {
    expect text_of(tab, ".big small") == "Get ready… | Get ready…"
  } else {
    expect text_of(tab, ".big") == "Get ready…"
  }
}

test "whatever was showing, and however an order is picked, Space then starts the calendar" {
  set_time_limit(120s)
  tab = open_game()
  match each("planning", "ready", "running", "parade") {
    "ready" => tab.click("Start the calendar")
    "running" => start(tab)
    "parade" => play(tab, [1, 3])
    else => {}
  }

  tab.click(css("#place"))
  choice = each(css(".fair:nth-child(1)"), css(".fair:nth-child(2)"), "Quicksilver", "Two breeds")
  match each("click", "enter", "space") {
    "click" => tab.click(choice)
    key => tab.press_in(choice, key)
  }

  expect text_of(tab, ".big") == "Start the calendar"
  tab.press("space")
  expect_getting_ready(tab, is_double: choice == "Two breeds")
  expect not tab.is_visible("Choose a fair")
}

test "Space starts the calendar after every other way to a new game" {
  (fair, presses, way) = each(
    (1, 1, "Try again"),
    (1, 1, "Show me par"),
    (1, 2, "Next fair"),
    (12, 5, "Next fair"),
    (1, 0, "Start over"),
  )
  tab = open_fair(fair)
  winning: List<Int> = if fair == 1 { [1, 3] } else { [0, 2, 4, 6, 8] }
  if presses == 0 { start(tab) } else { play(tab, winning[..presses]) }
  tab.click(way)
  tab.press("space")
  expect_getting_ready(tab, is_double: fair == 12)
}

test "closing the picker with no choice leaves the focus on its button" {
  tab = open_game()
  tab.click(css("#place"))
  tab.press("escape")
  expect tab.is_focused(css("#place"))
}
