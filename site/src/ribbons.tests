// The ribbons that the browser keeps from one game, tab or visit to the next.
import test_tabs { css }

import ./playing { go_to_fair, medals, open_game, play, start, text_of }

with test_tabs

test "a fair keeps its best ribbon, and a reload goes on to the next fair" {
  tab = open_game()
  play(tab, [0])
  expect medals(tab)[0] == "" and not tab.is_visible("Next fair")
  tab.click("Try again")
  play(tab, [1, 4, 5])
  expect medals(tab)[0] == "Red ribbon" and tab.is_visible("Next fair")
  tab.click("Try again")
  play(tab, [1, 3])
  tab.click("Try again")
  play(tab, [1, 4, 6, 7])
  tab.reload()
  expect medals(tab)[0] == "Blue ribbon" and text_of(tab, "#place") == "2. Market Cross"
  tab.click(css("#place"))
  expect text_of(tab, "#blues") == "1 of 18 blue ribbons"
}

test "two tabs that play at once keep each other's ribbons" {
  (first, second) = (open_game(), open_game())
  go_to_fair(second, 2)
  play(first, [1, 3])
  play(second, [1, 6, 8])
  first.click(css("#place"))
  expect text_of(first, "#blues") == "2 of 18 blue ribbons"
}

// Browsers already hold these names, so a fair that's renamed in the source would lose its ribbon.
test "the ribbons that were saved on an earlier visit are shown, each at its own fair" {
  tab = open_game()
  stored = `
    {"ribbons": {
      "green": "blue", "market": "red", "leonardo": "yellow", "mill": "red",
      "tinkers": "blue", "haystack": "yellow", "lantern": "blue", "tulip": "blue",
      "wool": "red", "michaelmas": "red", "mummers": "yellow", "royal": "yellow"
    }}
    `
  tab.store(:local, "progress", stored)
  tab.reload()
  expect medals(tab)[12..] == List<Text>.filled(6, "")
  expect medals(tab)[..12].map(title => title.replace(" ribbon", "")).join(" ")
    == "Blue Red Yellow Red Blue Yellow Blue Blue Red Red Yellow Yellow"
  tab.click(css("#place"))
  expect text_of(tab, "#blues") == "4 of 18 blue ribbons"
}

test "with a blue ribbon at every one-breed fair, a visit opens at Twin Oaks" {
  tab = open_game()
  stored = `
    {"ribbons": {
      "green": "blue", "market": "blue", "leonardo": "blue", "mill": "blue",
      "tinkers": "blue", "haystack": "blue", "lantern": "blue", "tulip": "blue",
      "wool": "blue", "michaelmas": "blue", "mummers": "blue", "royal": "blue"
    }}
    `
  tab.store(:local, "progress", stored)
  tab.reload()
  expect text_of(tab, "#place") == "13. Twin Oaks"
  tab.click(css("#place"))
  expect text_of(tab, "#blues") == "12 of 18 blue ribbons"
  expect text_of(tab, ".fair:nth-child(13) small")
    == "21 pairs · Pisan Classic | 9 pairs · Sleepy Lop"
}

test "a saved ribbon whose name is no fair's isn't counted, and outlasts the next win" {
  tab = open_game()
  tab.store(:local, "progress", `{"ribbons": {"green": "blue", "moon": "blue"}}`)
  tab.reload()
  expect text_of(tab, "#place") == "2. Market Cross"
  play(tab, [1, 6, 8])
  tab.click(css("#place"))
  expect text_of(tab, "#blues") == "2 of 18 blue ribbons"
  expect tab.stored(:local, "progress")
    == `{"ribbons":{"green":"blue","moon":"blue","market":"blue"}}`
}

test "a ribbon won after Show me par is kept, but a game that's under way isn't" {
  tab = open_game()
  play(tab, [0])
  tab.click("Show me par")
  play(tab, [1, 3])
  tab.click("Next fair")
  start(tab)
  tab.click("Release a pair")
  tab.reload()
  expect medals(tab)[0] == "Blue ribbon"
  expect text_of(tab, "#presses") == "0" and tab.is_visible("Start the calendar")
}

test "damaged progress starts the season afresh" {
  tab = open_game()
  tab.store(:local, "progress", `{"ribbons": 7}`)
  tab.reload()
  expect text_of(tab, "#place") == "1. Village Green"
}

test "one saved ribbon that can't be read starts the season afresh, even among others that can" {
  tab = open_game()
  tab.store(:local, "progress", `{"ribbons": {"green": "blue", "market": "mauve"}}`)
  tab.reload()
  expect text_of(tab, "#place") == "1. Village Green" and medals(tab) == List<Text>.filled(18, "")
}
