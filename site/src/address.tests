// Links to market orders, as they're opened and played on the page.
import test_tabs { css, open_tab, wait }

import ./playing {
  click_month, go_to_fair, go_to_market, medals, open_fair, open_game, order_shown, play, play_to,
  start, text_of, worth_button,
}

with test_tabs

test "a link opens its order at the market, where it plays like any other" {
  tab = open_game("/?order=200-pisan")
  expect order_shown(tab) == "Open market | 200 | Pisan Classic. | 13 | 3"
  expect tab.count(css("[aria-pressed=true].month")) == 0 and tab.count(css(".toast")) == 0
  tab.press("space")
  wait(1600ms)
  play_to(tab, 13, [1, 3, 11])
  wait(1100ms)
  expect tab.is_visible("Blue ribbon!")
  expect tab.texts(css(".family small")) == [
    "144 pairs, since November, year 1",
    "55 pairs, since January, year 2",
    "1 pair, since September, year 2",
  ]
  tab.click("Surprise order")
  expect text_of(tab, "#place, .rule b") == "Open market | Pisan Classic."
  count = text_of(tab, ".wanted strong")
  expect count != "200" and tab.address() == "/?order={count}-pisan"
}

test "a link's first breed has the upper worth, and key 1" {
  games: List<(Text, Text, Text, List<Int>, List<Int>)> = [
    ("89-pisan-28-lop", "89 | 28 | Pisan Classic. | Sleepy Lop.", "89 | 28", [0], [1, 3]),
    ("28-lop-89-pisan", "28 | 89 | Sleepy Lop. | Pisan Classic.", "28 | 89", [1, 3], [0]),
  ]
  (link, shown, december, first, second) = games[each(0..games.size)]
  tab = open_game("/?order={link}")
  expect order_shown(tab) == "Open market | {shown} | 11 | 3"
  expect text_of(tab, ".calendar li:first-child :is(.name, .worth)") == "Dec | {december}"
  play(tab, first, second, by: :keys)
  expect tab.is_visible("Blue ribbon!")
}

test "a link gives the same order, calendar and par, whatever the browser has saved" {
  tab = open_game()
  saved = each(`{}`, `{"ribbons": {"green": "blue", "mummers": "red"}}`, `{"ribbons": 7}`)
  tab.store(:local, "progress", saved)
  tab.store(:local, "settings", `{"has_sound": false, "pace": "brisk"}`)
  for (link, shown) in [
    ("13-pisan-6-lop", "13 | 6 | Pisan Classic. | Sleepy Lop. | 11 | 3"),
    ("200-dandy-45-angora", "200 | 45 | Dandy Dutch. | Grand Angora. | 11 | 9"),
    ("324-quicksilver-16-lop", "324 | 16 | Quicksilver. | Sleepy Lop. | 9 | 6"),
    ("1-quicksilver", "1 | Quicksilver. | 9 | 1"),
  ] {
    tab.visit("/?order={link}")
    expect order_shown(tab) == "Open market | {shown}"
  }

  expect tab.stored(:local, "progress") == saved
}

test "a link to a fair's own order has no blots or tip, and winning it changes no ribbon" {
  set_time_limit(120s)
  tab = open_game()
  if each(false, true) {
    tab.store(:local, "progress", `{"ribbons": {"green": "red", "mummers": "yellow"}}`)
  }

  (saved, before) = (tab.stored(:local, "progress"), medals(tab))
  tab.visit("/?order=291-harlequin")
  expect order_shown(tab) == "Open market | 291 | Harlequin. | 14 | 4"
  expect tab.count(css(".blot")) == 0
  expect text_of(tab, ".advice") == "A stranger's order. It can be met, like all the rest."
  play(tab, [0, 2, 4, 6])
  expect tab.is_visible("Blue ribbon!")
  expect medals(tab) == before and tab.stored(:local, "progress") == saved
}

test "all of an address but its order is ignored, and is left there" {
  tab = open_game("/?from=mail&order=100-lop")
  expect order_shown(tab) == "Open market | 100 | Sleepy Lop. | 15 | 3"
  expect tab.address() == "/?from=mail&order=100-lop"
  go_to_fair(tab, 2)
  expect tab.address() == "/?from=mail"
  for address in ["/?from=mail", "/?reorder=100-lop", "/#order=100-lop", "/#?order=100-lop"] {
    other = open_game(address)
    expect text_of(other, "#place") == "1. Village Green" and other.count(css(".toast")) == 0
    expect other.address() == address
  }
}

test "each breed's market order is in the address, which gives a friend the same order" {
  (title, name) = each(
    ("Pisan Classic", "pisan"),
    ("Quicksilver", "quicksilver"),
    ("Sleepy Lop", "lop"),
    ("Dandy Dutch", "dandy"),
    ("Harlequin", "harlequin"),
    ("Grand Angora", "angora"),
  )
  tab = open_game()
  go_to_market(tab, title)
  expect tab.address() == "/?order={text_of(tab, ".wanted strong")}-{name}"
  expect order_shown(open_tab(tab.address(), browser: "friend's")) == order_shown(tab)
}

test "a reload keeps a market order for one breed, but not its plan" {
  tab = open_game()
  go_to_market(tab, "Quicksilver")
  click_month(tab, 1)
  expect tab.count(css(".month[aria-pressed=true]")) == 1
  wanted = text_of(tab, ".wanted strong")
  tab.reload()
  expect text_of(tab, "#place, .wanted strong, .rule b") == "Open market | {wanted} | Quicksilver."
  expect tab.count(css(".month[aria-pressed=true]")) == 0
}

test "a reload keeps a double order, but not its plan or its game" {
  tab = open_game()
  go_to_market(tab, "Two breeds")
  shown = order_shown(tab)
  tab.click(worth_button(0, 1))
  start(tab)
  tab.press("space")
  expect text_of(tab, "#presses") == "1" and tab.count(css(".half[aria-pressed=true]")) == 1
  tab.reload()
  wait(10s)
  expect order_shown(tab) == shown and tab.is_visible("Start the calendar")
  expect text_of(tab, "#presses") == "0" and tab.count(css(".half[aria-pressed=true]")) == 0
}

test "a fair has no order in its address, and no change of order adds to the history" {
  tab = open_game("/?from=before")
  tab.visit(each("/", "/?order=200-pisan", "/?order=200-ferret"))
  go_to_market(tab, "Two breeds")
  go_to_market(tab, "Harlequin")
  go_to_fair(tab, 13)
  expect tab.address() == "/"
  tab.back()
  expect tab.address() == "/?from=before"
  tab.forward()
  tab.reload()
  expect text_of(tab, "#place") == "1. Village Green" and tab.count(css(".toast")) == 0
}

test "choosing a fair takes the order out of the address, even if the fair has that very order" {
  tab = open_game("/?order=291-harlequin")
  go_to_fair(tab, 11)
  expect tab.address() == "/" and tab.count(css(".blot")) == 2
}

test "a surprise order after the last fair is in the address" {
  tab = open_fair(18)
  play(tab, [1, 2, 6], [0, 3, 4, 5], by: :keys)
  expect tab.address() == "/"
  tab.click("Surprise order")
  expect order_shown(open_tab(tab.address())) == order_shown(tab)
}

test "an untidy address still opens its first order, and ends in it" {
  (address, tidied) = each(
    ("/?order=0100%2Dlop", "/?order=100-lop"),
    ("/?order=100-lop&order=5-pisan&from=mail", "/?from=mail&order=100-lop"),
    (`/?order=100-lop&from=a\b`, "/?from=a%5Cb&order=100-lop"),
    ("/.//?order=0100-lop", "/?order=100-lop"),
  )
  tab = open_game(address)
  expect text_of(tab, ".wanted strong") == "100" and tab.address() == tidied
}

test "after going back over a fragment, the address still has the order that's showing" {
  tab = open_game("/?order=200-pisan")
  tab.visit("/?order=200-pisan#notes")
  go_to_market(tab, "Sleepy Lop")
  tab.back()
  expect order_shown(open_tab(tab.address())) == order_shown(tab)
}

test "the help mentions links, and its examples work" {
  tab = open_game()
  tab.click("How to play")
  expect tab.has_text(css(".help"), "the page's address is a link to the order")
  examples = tab.texts(css(".help code"))
  expect examples.size == 2
  for example in examples {
    expect text_of(open_tab("/{example}"), "#place") == "Open market"
  }
}
