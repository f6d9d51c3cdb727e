// In a calendar of more than twelve months, a month's name alone doesn't say which it is.
import test_tabs { BrowserTab, css }

import ./breed { Breed }
import ./fairs { single_fairs }
import ./playing { go_to_fair, go_to_market, open_fair, open_game, play, play_to, start, text_of }

with test_tabs

test "families that were founded a year apart each give their year" {
  tab = open_fair(12)
  play(tab, [0, 12])
  expect text_of(tab, ".family small")
    == "353 pairs, since July, year 1 | 3 pairs, since July, year 2"
  go_to_fair(tab, 2)
  play(tab, [0])
  expect text_of(tab, ".family small") == "144 pairs, since November"
}

// Plays the calendar that's open, and reads each month's name wherever it's given.
fn expect_months_told_apart(tab: BrowserTab) {
  leaves = tab.texts(css(".month .name"))
  is_long = leaves.size > 12
  start(tab)
  var names = List<Text>(), year = 1
  for month, leaf in leaves {
    if month > 0 and leaves[month - 1] == "Dec" { year += 1 }
    name = text_of(tab, ".today strong")
    expect name.starts_with(leaf) and not names.has(name)
    expect name.cut(',').1 == if is_long { some(" year {year}") } else { none }
    expect tab.name_of(css(".month[aria-current]")).starts_with("Month {month + 1}, {name}, worth")

    // A long calendar is headed with each year at that year's first month.
    heading = text_of(tab, ".calendar li:nth-child({month + 1}) .year")
    expect heading == if is_long and (month == 0 or leaf == "Jan") { "Year {year}" } else { "" }
    names.push(name)
    play_to(tab, month + 1, [month])
  }

  expect tab.texts(css(".family small")).map(line => copy (line.cut_text("since ").1 else ""))
    == names
}

test "no two months of any fair share a name, and only a long calendar gives years" {
  set_time_limit(120s)
  tab = open_fair(1 + each(0..single_fairs.size))
  expect_months_told_apart(tab)
}

test "no two months of any breed's market calendar share a name, and only a long one gives years" {
  set_time_limit(120s)
  tab = open_game()
  go_to_market(tab, Breed.all[each(0..Breed.all.size)].title)
  expect_months_told_apart(tab)
}
