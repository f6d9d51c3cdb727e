// The open market, whose orders are drawn at random or come from a link.
import random

import ./breed { Breed, family_size }
import ./order { Count, Order, Refusal, worths_have_no_gaps }

// These are long enough for a few hundred pairs.
table market_months(breed: Breed) -> Size {
  :pisan       => 13
  :quicksilver => 9
  :lop         => 15
  :dandy       => 11
  :harlequin   => 14
  :angora      => 16
}

fn months_for(breeds: [Breed]) -> Size {
  match breeds {
    [only] => market_months(only)
    _ if breeds.has(:quicksilver) => 9
    else => 11
  }
}

// The claims go by this, and the code by `months_for`. Keep the two apart, so that a slip in either
// is caught.
pub spec fn market_calendar(breeds: [Breed]) -> Size {
  if breeds is [only] { market_months(only) } else if breeds.has(:quicksilver) { 9 } else { 11 }
}

pub spec fn has_market_calendar(order: Order) -> Bool {
  order.months() == market_calendar(order.quotas.map(quota => quota.breed))
}

pub spec fn is_true_at_market(reason: Refusal, counts: [Count]) -> Bool {
  reason.is_true_of(counts, market_calendar(counts.map(count => count.breed)))
}

// The market takes any counts that make an order in its calendar, even those that it never draws.
pub fn market_order_for(counts: [Count]) -> Order fails Refusal {
  claim if succeeds { result.asks_for(counts) and has_market_calendar(result) }
  claim if fails reason { is_true_at_market(reason, counts) }
  claim every order: Order {
    if order.asks_for(counts) and has_market_calendar(order) { succeeds }
  }

  Order.of(counts, months_for(counts.map(count => count.breed)))
}

pub fn market_order(breed: Breed, luck: Size) -> Order {
  claim result.quotas is [only] and only.breed == breed
  claim has_market_calendar(result)

  months = market_months(breed)
  Order.of([Count(market_size(breed, months, luck), breed)], months) catch _ {
    panic("the market asked for too many")
  }
}

// Any luck gives an order from the middle half of what the breed can bring.
fn market_size(breed: Breed, months: Size, luck: Size) -> Int {
  proved require months >= 4

  // These are the numbers that `Order.of` accepts.
  claim 1 <= result <= range_list(0, months).sum(left => family_size(breed, 0, left))

  worths = breed.worths(months)
  proof worths_have_no_gaps(breed, worths)
  most = worths.sum()
  most / 4 + luck % (most / 2)
}

const least_of_each = 10
const most_par = 8

// Draws two breeds, and then counts for them until those make an order that the market can take.
pub fn double_market_order(luck: Size) -> Order {
  claim result.quotas is [first, second] and first.wanted >= 10 and second.wanted >= 10
  claim result.par() <= 8 and has_market_calendar(result)

  var rng = random.new(u64(luck)), breeds = Breed.all.list()
  rng.shuffle(edit breeds)
  (first, second) = (breeds[0], breeds[1])
  months = months_for([first, second])
  loop {
    counts = [random_count(edit rng, first, months), random_count(edit rng, second, months)]
    order = Order.of(counts, months) catch _ { continue }
    if order.par() <= most_par { return order }
  }
}

fn random_count(edit rng: random.Rng, breed: Breed, months: Size) -> Count {
  most = breed.worths(months).sum()
  Count { breed, wanted: least_of_each + rng.below(most - least_of_each + 1) }
}
