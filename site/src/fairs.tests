// These came from a separate program, which tried every total.
test "every fair has its par" {
  expect Fair.all.map(fair => fair.order().par())
    == [2, 3, 4, 4, 5, 3, 3, 3, 2, 4, 4, 5, 3, 4, 6, 5, 6, 7]
}

pub fn greedy_presses(order: Order) -> Int {
  var left = order.quotas[0].wanted, count = 0
  for worth in order.quotas[0].worths {
    if worth > left { continue }
    left -= worth
    count += 1
  }

  count
}

pub const single_fairs: List<Fair> = Fair.all.filter(fair => fair.counts.size == 1)
pub const double_fairs: List<Fair> = Fair.all.filter(fair => fair.counts.size == 2)

test "six double orders follow the twelve of one breed" {
  expect single_fairs.size == 12 and single_fairs + double_fairs == Fair.all.list()
  expect double_fairs.map(fair => fair.order().months()) == [8, 10, 9, 11, 12, 12]
}

test "five fairs punish always taking the largest month that fits" {
  expect single_fairs.filter(fair => greedy_presses(fair.order()) > fair.order().par())
    == [:lantern, :wool, :michaelmas, :mummers, :royal]
}

test "the last fair has no next one" {
  expect Fair.green.next() == Fair.market and Fair.royal.next() == Fair.oaks
  expect Fair.jubilee.next() is none
}
