// These read each tip's own words, and do as they say. A tip that's reworded has to be taught here.
import test_tabs { css }

import ./breed { Breed }
import ./fairs { Fair, blots, double_fairs, greedy_presses, single_fairs, tip }
import ./plan { Quota }
import ./playing { every_month, open_fair, play_to, start, text_of }
import ./reading { numbers_in }
import ./words { month_name }

// What a tip says that a month is worth, given the months after it.
fn worth_by(advice: Str, next: [Int]) -> Int {
  if numbers_in(advice, "Each month is worth twice the next") is not none { return 2 * next[0] }
  if numbers_in(advice, "Each month is worth the next # added together") is some([count]) {
    return next[..count].sum()
  }

  if numbers_in(advice, "Each month is worth the next #, plus #") is some([count, extra]) {
    return next[..count].sum() + extra
  }

  for sentence in [
    "To read a blot, skip the next month, add the # after that, and add #",
    "For a blot, skip a month, add the next #, and add #",
  ] {
    if numbers_in(advice, sentence) is some([count, extra]) {
      return next[1..][..count].sum() + extra
    }
  }

  panic("this doesn't say how to read a blot: {advice}")
}

test "every blot can be worked out from the tip and the calendar on the page" with test_tabs {
  fair = single_fairs[each(0..single_fairs.size)]
  tab = open_fair(fair.number())
  (advice, shown) = (text_of(tab, ".advice"), tab.texts(css(".month .worth")))
  expect advice == tip(fair)
  expect every_month(shown.size).filter(month => shown[month] == "?") == blots(fair)
  var worths = List<Int>()
  for figure in reverse shown {
    worths.insert(0, figure.to_int() else worth_by(advice, worths))
  }

  expect worths == fair.order().quotas[0].worths
}

// Every set of months that fills a quota, found by trying them all.
fn ways_to_fill(quota: Quota) -> List<List<Int>> {
  var ways: List<(Int, List<Int>)> = [(0, [])]
  for month, worth in quota.worths {
    longer = ways.map(((total, months)) => (total + worth, months + [month]))
    ways.append(longer.filter(((total, _)) => total <= quota.wanted))
  }

  ways.filter(((total, _)) => total == quota.wanted).map(((_, months)) => months)
}

fn ways_to_make_par(fair: Fair) -> List<List<Int>> {
  ways = ways_to_fill(fair.order().quotas[0])
  fewest = ways.map(months => months.size).min() else panic("{fair.title} can't be won")
  ways.filter(months => months.size == fewest)
}

fn says(fair: Fair, sentence: Str) -> Bool { numbers_in(tip(fair), sentence) is not none }

fn greed_makes_par(fair: Fair) -> Bool {
  greedy_presses(fair.order()) == ways_to_make_par(fair)[0].size
}

test "the tips that count presses give par" {
  expect numbers_in(tip(:green), "Which # months add up to #")
    == [ways_to_make_par(:green)[0].size, Fair.green.counts[0].wanted]
  expect numbers_in(tip(:wool), "# presses will do it") == [ways_to_make_par(:wool)[0].size]
  expect says(:haystack, "There's more than one way to make par")
    and ways_to_make_par(:haystack).size > 1
}

test "the tips say rightly when to take the largest month that fits" {
  expect says(:market, "Try the largest that fits, and then the next") and greed_makes_par(:market)
  expect says(:lantern, "Careful: the largest month that fits isn't always the best")
    and not greed_makes_par(:lantern)

  [count] = numbers_in(
    tip(:michaelmas),
    "The first # months are right, but don't be greedy after that",
  ) else panic("the tip has changed")
  expect ways_to_make_par(:michaelmas).any(months => months[..count] == every_month(Size(count)))
  expect not greed_makes_par(:michaelmas)
}

test "The Royal Show's tip says how to read a blot, and nothing else" {
  expect tip(:royal) == "For a blot, skip a month, add the next three, and add one."
}

test "the warren doubles at every flip where the tip says so" with test_tabs {
  expect says(:mill, "These breed a month sooner, so the warren doubles at every flip")
  expect Fair.mill.counts[0].breed.first_litter == Fair.leonardo.counts[0].breed.first_litter - 1
  tab = open_fair(Fair.mill.number())
  start(tab)
  for flips in 1..Fair.mill.months {
    play_to(tab, flips, [0], by: :buttons)
    expect tab.count(css(".pair")) == 1 << flips
  }
}

test "a double order shows its tip, and has no blots" with test_tabs {
  fair = double_fairs[each(0..double_fairs.size)]
  tab = open_fair(fair.number())
  expect text_of(tab, ".advice") == tip(fair) and not tab.texts(css(".worth")).has("?")
}

// A way to fill a double order, as the months that go to each breed.
type Split { months: [List<Int>; 2] }

fn splits_that_win(fair: Fair) -> List<Split> {
  quotas = fair.order().quotas
  var splits = List<Split>()
  for first in ways_to_fill(quotas[0]) {
    for second in ways_to_fill(quotas[1]) {
      if not first.any(month => second.has(month)) {
        splits.push(Split { months: [first, second] })
      }
    }
  }

  splits
}

fn splits_that_make_par(fair: Fair) -> List<Split> {
  splits = splits_that_win(fair)
  fewest = splits.map(split => split.used().size).min() else panic("{fair.title} can't be won")
  splits.filter(split => split.used().size == fewest)
}

fn Split.used(self) -> List<Int> { (@months[0] + @months[1]).sorted() }

// The months that a split gives to a breed, by name.
fn given_to(breed: Breed, split: Split, fair: Fair) -> List<Text> {
  side = fair.counts.find_where(count => count.breed == breed) else panic("it isn't ordered")
  split.months[side].map(month => month_name(month, fair.months))
}

test "the double orders' tips say rightly who gets which month" {
  expect says(:oaks, "Both breeds want March, but only one can have it")
    and Fair.oaks.order().quotas.all(quota => quota.worths[0] == quota.wanted)
  expect says(:oaks, "Either can make par")
  for breed in [Breed.pisan, Breed.lop] {
    expect splits_that_make_par(:oaks).any(split => given_to(breed, split, :oaks).has("March"))
  }

  [trap] = numbers_in(tip(:apple), "The Harlequins' # is a trap") else panic("the tip has changed")
  month = Fair.apple.order().quotas[1].worths.find(trap) else panic("no month is worth that")
  expect Fair.apple.counts[1].breed == :harlequin
  expect not splits_that_make_par(:apple).any(split => split.months[1].has(month))
  expect says(:apple, "To make par, the breeds take turns")
    and splits_that_make_par(:apple) == [Split { months: [[0, 2], [1, 3]] }]

  expect says(:hare, "The Quicksilvers can't do without February")
    and splits_that_win(:hare).all(split => given_to(:quicksilver, split, :hare).has("February"))

  expect says(:jubilee, "To make par, give November to the Pisans")
    and splits_that_make_par(:jubilee)
      .all(split => given_to(:pisan, split, :jubilee).has("November"))
}

test "the double orders' tips count the presses of par" {
  for split in splits_that_make_par(:goose) {
    expect numbers_in(tip(:goose), "# presses for the Dandies and # for the Angoras will do it")
      == [given_to(:dandy, split, :goose).size, given_to(:angora, split, :goose).size]
  }

  [first, share] = numbers_in(tip(:harvest), "Par uses the first # months, and gives each breed #")
    else panic("the tip has changed")
  for split in splits_that_make_par(:harvest) {
    expect split.used() == every_month(Size(first))
      and split.months.all(months => months.size == share)
  }
}

test "at each double order, par is the fewest presses, and more than the counts' own pars together" {
  fair = double_fairs[each(0..double_fairs.size)]
  order = fair.order()
  expect splits_that_make_par(fair)[0].used().size == order.par()
  expect order.par() > order.quotas.sum(quota => {
    ways_to_fill(quota).map(months => months.size).min() else panic("it can't be filled")
  })
}
