// These came from a separate program, which tried every total.
test "every fair has its par" {
  expect Fair.all.map(fair => fair.order().par()) == [2, 3, 4, 4, 5, 3, 3, 3, 2, 4, 4, 5]
}

fn greedy_presses(order: Order) -> Int {
  var left = order.wanted, count = 0
  for worth in order.worths {
    if worth > left { continue }
    left -= worth
    count += 1
  }

  count
}

test "five fairs punish always taking the largest month that fits" {
  expect Fair.all.filter(fair => greedy_presses(fair.order()) > fair.order().par())
    == [:lantern, :wool, :michaelmas, :mummers, :royal]
}

test "the last fair has no next one" {
  expect Fair.green.next() == Fair.market and Fair.royal.next() is none
}

test "the market has an order for any luck" (breed: Breed, luck: Size) {
  order = market_order(breed, luck)
  expect order.breed == breed and 90 <= order.wanted <= 460
}
