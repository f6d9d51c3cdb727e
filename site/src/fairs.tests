import ./plan { Quota }

// These came from a separate program, which tried every total.
test "every fair has its par" {
  expect Fair.all.map(fair => fair.order().par())
    == [2, 3, 4, 4, 5, 3, 3, 3, 2, 4, 4, 5, 3, 4, 6, 5, 6, 7]
}

pub fn greedy_presses(order: Order) -> Int {
  var left = order.quotas[0].wanted, count = 0
  for worth in order.quotas[0].worths {
    if worth > left { continue }
    left -= worth
    count += 1
  }

  count
}

pub const single_fairs: List<Fair> = Fair.all.filter(fair => fair.rival is none)
pub const double_fairs: List<Fair> = Fair.all.filter(fair => fair.rival is not none)

test "six double orders follow the twelve of one breed" {
  expect single_fairs.size == 12 and single_fairs + double_fairs == Fair.all.list()
  expect double_fairs.map(fair => fair.order().months()) == [8, 10, 9, 11, 12, 12]
}

test "five fairs punish always taking the largest month that fits" {
  expect single_fairs.filter(fair => greedy_presses(fair.order()) > fair.order().par())
    == [:lantern, :wool, :michaelmas, :mummers, :royal]
}

test "the last fair has no next one" {
  expect Fair.green.next() == Fair.market and Fair.royal.next() == Fair.oaks
  expect Fair.jubilee.next() is none
}

test "the market has an order for any luck" (breed: Breed, luck: Size) {
  [quota] = market_order(breed, luck).quotas else panic("it isn't for one breed")
  expect quota.breed == breed and 90 <= quota.wanted <= 460
}

test "the market's order depends on the luck" {
  breed = Breed.all[each(0..Breed.all.size)]
  sizes = List.filled_by(100, luck => market_order(breed, Size(luck)).quotas[0].wanted)
  expect Set.of(sizes).size == 100
}

test "each tip's way to read a blot gives the right answer" {
  fair = Fair.all[each(0..12)]
  for month in blots(fair) {
    next = fair.order().quotas[0].worths[month + 1..]
    expect fair.order().quotas[0].worths[month] == match fair {
      :leonardo => next[0] + next[1]
      :tinkers => 2 * next[0]
      :tulip => next[0] + next[1] + 1
      :mummers | :royal => next[1] + next[2] + next[3] + 1
      else => panic("{fair.title} has blots, and its tip doesn't say how to read them")
    }
  }
}

// The fewest presses that fill a quota, if its breed has the calendar to itself.
fn par_alone(quota: Quota) -> Int {
  var fewest = Map<Int, Int>()
  fewest[0] = 0
  for worth in quota.worths {
    for total, count in copy fewest {
      fewest[total + worth] = min(count + 1, fewest.get(total + worth) else count + 1)
    }
  }

  fewest.get(quota.wanted) else panic("it can't be filled")
}

test "the market's double orders vary, take in any two breeds, and keep to its terms" {
  set_time_limit(120s)
  var pairings = Set<(Breed, Breed)>(), counts = Set<(Int, Int)>()
  for luck in 0..200 {
    order = double_market_order(Size(luck))
    [first, second] = order.quotas else panic("it isn't for two breeds")
    expect first.wanted >= 10 and second.wanted >= 10 and first.breed != second.breed
    expect par_alone(first) + par_alone(second) < order.par() <= 8
    expect order.months() == if [first.breed, second.breed].has(:quicksilver) { 9 } else { 11 }
    pairings.add((first.breed, second.breed))
    counts.add((first.wanted, second.wanted))
  }

  expect pairings.size == 30 and counts.size > 190
}
