// Double orders, as they're played on the page.
import test_tabs { BrowserTab, css }

import ./playing { go_to_fair, open_game, text_of, worth_button }

with test_tabs

fn open_fair(number: Int) -> BrowserTab {
  tab = open_game()
  go_to_fair(tab, number)
  tab
}

test "each double order shows both counts, both rules and par" {
  (number, title, counts, breeds, par) = each(
    (13, "Twin Oaks", "21 | 9", "Pisan Classic. | Sleepy Lop.", "3"),
    (14, "Apple Day", "76 | 35", "Pisan Classic. | Harlequin.", "4"),
    (15, "Hare and Tortoise", "324 | 16", "Quicksilver. | Sleepy Lop.", "6"),
    (16, "Goose Fair", "265 | 30", "Dandy Dutch. | Grand Angora.", "5"),
    (17, "Harvest Home", "135 | 43", "Harlequin. | Sleepy Lop.", "6"),
    (18, "The Jubilee", "395 | 212", "Dandy Dutch. | Pisan Classic.", "7"),
  )
  tab = open_fair(number)
  expect text_of(tab, "#place") == "{number}. {title}" and text_of(tab, "#par") == par
  expect text_of(tab, ".wanted strong") == counts and text_of(tab, ".rule b") == breeds
  expect text_of(tab, ".promised") == "0 | 0"
}

test "each month shows both worths, and says whose each is" {
  tab = open_fair(13)
  expect text_of(tab, ".month .name") == "Mar | Apr | May | Jun | Jul | Aug | Sep | Oct"
  expect text_of(tab, "li:nth-child(1) .half > *") == "P | 21 | L | 9"
  expect text_of(tab, "li:nth-child(2) .half > *") == "P | 13 | L | 6"
  expect text_of(tab, ".wanted .initial") == "P | L"
  expect tab.name_of(worth_button(1, 2)) == "Month 2, April, Sleepy Lop, worth 6"
}

// The months that are penciled in for a side.
fn marked(tab: BrowserTab, side: Int) -> Text {
  names = tab.texts(css(".month .name"))
  List
    .filled_by(names.size, month => month)
    .filter(month => tab.attribute(worth_button(month, side), "aria-pressed") == "true")
    .map(month => copy names[month])
    .join(" ")
}

test "picking a worth pencils its breed in for the other, and picking it again rubs it out" {
  tab = open_fair(14)
  tab.click(worth_button(0, 1))
  expect text_of(tab, ".breed-sum") == "Pisans: 55, 21 short | Harlequins: 0, 35 short"
  tab.click(worth_button(0, 2))
  expect marked(tab, 1) == "" and marked(tab, 2) == "Jan"
  expect text_of(tab, ".breed-sum") == "Pisans: 0, 76 short | Harlequins: 35, exactly right"
  for month in [1, 2] { tab.click(worth_button(month, 1)) }
  expect text_of(tab, ".breed-sum b") == "34 + 21 = 55, 21 short | 35, exactly right"
  tab.click(worth_button(9, 2))
  expect text_of(tab, ".breed-sum b") == "34 + 21 = 55, 21 short | 35 + 1 = 36, 1 too many"
  tab.click(worth_button(9, 2))
  expect marked(tab, 1) == "Feb Mar" and marked(tab, 2) == "Jan"
}
