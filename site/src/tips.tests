// These read each tip's own words, and do as they say. A tip that's reworded has to be taught here.
import test_tabs { css }

import ./fairs { Fair, blots, greedy_presses, tip }
import ./playing { go_to_fair, open_game, start, text_of }
import ./reading { numbers_in }

// What a tip says that a month is worth, given the months after it.
fn worth_by(advice: Str, next: [Int]) -> Int {
  if numbers_in(advice, "Each month is worth twice the next") is not none { return 2 * next[0] }
  if numbers_in(advice, "Each month is worth the next # added together") is some([count]) {
    return next[..count].sum()
  }

  if numbers_in(advice, "Each month is worth the next #, plus #") is some([count, extra]) {
    return next[..count].sum() + extra
  }

  for sentence in [
    "To read a blot, skip the next month, add the # after that, and add #",
    "For a blot, skip a month, add the next #, and add #",
  ] {
    if numbers_in(advice, sentence) is some([count, extra]) {
      return next[1..][..count].sum() + extra
    }
  }

  panic("this doesn't say how to read a blot: {advice}")
}

test "every blot can be worked out from the tip and the calendar on the page" with test_tabs {
  fair = Fair.all[each(0..Fair.all.size)]
  tab = open_game()
  go_to_fair(tab, fair.number())
  (advice, shown) = (text_of(tab, ".advice"), tab.texts(css(".month .worth")))
  expect advice == tip(fair)
  expect range(shown.size).filter(month => shown[month] == "?") == blots(fair)
  var worths = List<Int>()
  for figure in reverse shown {
    worths.insert(0, figure.to_int() else worth_by(advice, worths))
  }

  expect worths == fair.order().quotas[0].worths
}

fn range(count: Size) -> List<Int> { List.filled_by(count, i => i) }

// Every set of months that fills the order, found by trying them all.
fn ways_to_win(fair: Fair) -> List<List<Int>> {
  var ways: List<(Int, List<Int>)> = [(0, [])]
  for month, worth in fair.order().quotas[0].worths {
    longer = ways.map(((total, months)) => (total + worth, months + [month]))
    ways.append(longer.filter(((total, _)) => total <= fair.wanted))
  }

  ways.filter(((total, _)) => total == fair.wanted).map(((_, months)) => months)
}

fn ways_to_make_par(fair: Fair) -> List<List<Int>> {
  ways = ways_to_win(fair)
  fewest = ways.map(months => months.size).min() else panic("{fair.title} can't be won")
  ways.filter(months => months.size == fewest)
}

fn says(fair: Fair, sentence: Str) -> Bool { numbers_in(tip(fair), sentence) is not none }

fn greed_makes_par(fair: Fair) -> Bool {
  greedy_presses(fair.order()) == ways_to_make_par(fair)[0].size
}

test "the tips that count presses give par" {
  expect numbers_in(tip(:green), "Which # months add up to #")
    == [ways_to_make_par(:green)[0].size, Fair.green.wanted]
  expect numbers_in(tip(:wool), "# presses will do it") == [ways_to_make_par(:wool)[0].size]
  expect says(:haystack, "There's more than one way to make par")
    and ways_to_make_par(:haystack).size > 1
}

test "the tips say rightly when to take the largest month that fits" {
  expect says(:market, "Try the largest that fits, and then the next") and greed_makes_par(:market)
  expect says(:lantern, "Careful: the largest month that fits isn't always the best")
    and not greed_makes_par(:lantern)

  [count] = numbers_in(
    tip(:michaelmas),
    "The first # months are right, but don't be greedy after that",
  ) else panic("the tip has changed")
  expect ways_to_make_par(:michaelmas).any(months => months[..count] == range(Size(count)))
  expect not greed_makes_par(:michaelmas)
}

test "the warren doubles at every flip where the tip says so" with test_tabs {
  expect says(:mill, "These breed a month sooner, so the warren doubles at every flip")
  expect Fair.mill.breed.first_litter == Fair.leonardo.breed.first_litter - 1
  tab = open_game()
  go_to_fair(tab, Fair.mill.number())
  start(tab)
  tab.click("Release a pair")
  for flips in 1..Fair.mill.months {
    tab.click("Next month")
    expect tab.count(css(".pair")) == 1 << flips
  }
}
