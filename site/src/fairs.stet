// The fairs, and the open market.
import random

import ./breed { Breed, family_size }
import ./order { Count, Order, Refusal, worths_have_no_gaps }

// A fair with a rival has a double order, for that many of the second breed too.
pub table Fair | title: Str          | breed: Breed | months: Size | wanted: Int | rival: (Breed, Int)? {
  green        | "Village Green"     | :pisan       | 8            | 18          | none
  market       | "Market Cross"      | :pisan       | 12           | 100         | none
  leonardo     | "Leonardo's Fair"   | :pisan       | 14           | 480         | none
  mill         | "Millrace Meet"     | :quicksilver | 9            | 329         | none
  tinkers      | "Tinkers' Day"      | :quicksilver | 9            | 214         | none
  haystack     | "Haystack Show"     | :lop         | 12           | 51          | none
  lantern      | "Lantern Night"     | :lop         | 15           | 167         | none
  tulip        | "Tulip Wharf"       | :dandy       | 11           | 204         | none
  wool         | "The Wool Fair"     | :angora      | 15           | 100         | none
  michaelmas   | "Michaelmas"        | :angora      | 16           | 263         | none
  mummers      | "Mummers' Revel"    | :harlequin   | 14           | 291         | none
  royal        | "The Royal Show"    | :harlequin   | 16           | 644         | none
  oaks         | "Twin Oaks"         | :pisan       | 8            | 21          | (:lop, 9)
  apple        | "Apple Day"         | :pisan       | 10           | 76          | (:harlequin, 35)
  hare         | "Hare and Tortoise" | :quicksilver | 9            | 324         | (:lop, 16)
  goose        | "Goose Fair"        | :dandy       | 11           | 265         | (:angora, 30)
  harvest      | "Harvest Home"      | :harlequin   | 12           | 135         | (:lop, 43)
  jubilee      | "The Jubilee"       | :dandy       | 12           | 395         | (:pisan, 212)
}

pub table tip(fair: Fair) -> Str {
  :green      => "Press once in a month to release a newborn pair. Which two months add up to 18?"
  :market     => "Early presses are worth a lot. Try the largest that fits, and then the next."
  :leonardo   => "Ink has spilled! Each month is worth the next two added together."
  :mill       => "These breed a month sooner, so the warren doubles at every flip."
  :tinkers    => "More ink! Each month is worth twice the next."
  :haystack   => "Lops take their time. There's more than one way to make par."
  :lantern    => "Careful: the largest month that fits isn't always the best."
  :tulip      => "These retire early, in straw hats. Each month is worth the next two, plus one."
  :wool       => "They start late and retire young. Two presses will do it."
  :michaelmas => "The first two months are right, but don't be greedy after that."
  :mummers    => "To read a blot, skip the next month, add the three after that, and add one."
  :royal      => "For a blot, skip a month, add the next three, and add one."
  :oaks       => "Both breeds want March, but only one can have it. Either can make par."
  :apple      => "The Harlequins' 35 is a trap. To make par, the breeds take turns."
  :hare       => "The Quicksilvers can't do without February. Fit the Lops around them."
  :goose      => "Two presses for the Dandies and three for the Angoras will do it."
  :harvest    => "Par uses the first six months, and gives each breed three."
  :jubilee    => "Don't be greedy! To make par, give November to the Pisans."
}

// The months whose worth is under an ink blot, for the player to work out.
pub table blots(fair: Fair) -> List<Int> {
  :leonardo => [0, 3, 4, 7]
  :tinkers  => [0, 1, 2, 3, 4, 5]
  :tulip    => [1, 3, 7]
  :mummers  => [2, 4]
  :royal    => [0, 2, 6]
  else      => []
}

pub fn Fair.counts(self) -> List<Count> {
  first = Count { breed: @breed, wanted: @wanted }
  if @rival is some((breed, wanted)) { [first, Count { breed, wanted }] } else { [first] }
}

pub fn Fair.order(self) -> Order {
  claim result.asks_for(@counts()) and result.months() == @months

  match @counts() {
    [first, second] => Order.double(first, second, @months) catch reason {
      panic("{@title}'s order is {reason.name}")
    }
    else => Order.of(@breed, @months, @wanted) else panic("{@title}'s order is unfillable")
  }
}

pub fn Fair.number(self) -> Int { Int(self) + 1 }

pub fn Fair.next(self) -> Fair? { Fair.all.get(Int(self) + 1) }

// These are long enough for a few hundred pairs.
table market_months(breed: Breed) -> Size {
  :pisan       => 13
  :quicksilver => 9
  :lop         => 15
  :dandy       => 11
  :harlequin   => 14
  :angora      => 16
}

fn double_market_months(first: Breed, second: Breed) -> Size {
  if first == :quicksilver or second == :quicksilver { 9 } else { 11 }
}

pub spec fn market_calendar(breeds: [Breed]) -> Size {
  if breeds is [only] { market_months(only) } else if breeds.has(:quicksilver) { 9 } else { 11 }
}

pub spec fn has_market_calendar(order: Order) -> Bool {
  order.months() == market_calendar(order.quotas.map(quota => quota.breed))
}

pub spec fn is_true_at_market(reason: Refusal, counts: [Count]) -> Bool {
  reason.is_true_of(counts, market_calendar(counts.map(count => count.breed)))
}

// The market takes any counts that make an order in its calendar, even those that it never draws.
pub fn market_order_for(counts: [Count]) -> Order fails Refusal {
  claim if succeeds { result.asks_for(counts) and has_market_calendar(result) }
  claim if fails reason { is_true_at_market(reason, counts) }
  claim every order: Order {
    if order.asks_for(counts) and has_market_calendar(order) { succeeds }
  }

  match counts {
    [only] if only.wanted >= 1 =>
      Order.of(only.breed, market_months(only.breed), only.wanted) else fail :unfillable
    [first, second] => Order.double(first, second, double_market_months(first.breed, second.breed))
    else => fail :miswritten
  }
}

pub fn market_order(breed: Breed, luck: Size) -> Order {
  claim result.quotas is [only] and only.breed == breed
  claim has_market_calendar(result)

  months = market_months(breed)
  Order.of(breed, months, market_size(breed, months, luck))
    else panic("the market asked for too many")
}

// Any luck gives an order from the middle half of what the breed can bring.
fn market_size(breed: Breed, months: Size, luck: Size) -> Int {
  proved require months >= 4

  // These are the numbers that `Order.of` accepts.
  claim 1 <= result <= range_list(0, months).sum(left => family_size(breed, 0, left))

  worths = breed.worths(months)
  proof worths_have_no_gaps(breed, worths)
  most = worths.sum()
  most / 4 + luck % (most / 2)
}

const least_of_each = 10
const most_par = 8

// Draws two breeds, and then counts for them until those make an order that the market can take.
pub fn double_market_order(luck: Size) -> Order {
  claim result.quotas is [first, second]
    and first.breed != second.breed
    and first.wanted >= 10
    and second.wanted >= 10
    and result.months()
      == if first.breed == :quicksilver or second.breed == :quicksilver { 9 } else { 11 }
  claim result.par() <= 8 and has_market_calendar(result)

  var rng = random.new(u64(luck)), breeds = Breed.all.list()
  rng.shuffle(edit breeds)
  (first, second) = (breeds[0], breeds[1])
  months = double_market_months(first, second)
  loop {
    (one, other) = (random_count(edit rng, first, months), random_count(edit rng, second, months))
    order = Order.double(one, other, months) catch _ { continue }
    if order.par() <= most_par { return order }
  }
}

fn random_count(edit rng: random.Rng, breed: Breed, months: Size) -> Count {
  most = breed.worths(months).sum()
  Count { breed, wanted: least_of_each + rng.below(most - least_of_each + 1) }
}
