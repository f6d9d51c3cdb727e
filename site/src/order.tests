fn pisans(wanted: Int, months: Size) -> Order { Order.of([Count(wanted, :pisan)], months) }

test "an order of 100 classic pairs takes 89, 8 and 3" {
  order = pisans(100, 12)
  expect order.par() == 3 and order.quotas[0].total(order.best) == 100
  expect [1, 6, 8].all(month => order.best[month] == :pisan)
}

test "an order can be for one pair, or for a press in every month, and no more" {
  expect pisans(1, 6).par() == 1 and pisans(20, 6).par() == 6
  expect pisans(21, 6) fails :unfillable
  expect pisans(0, 6) fails :miswritten
  expect pisans(1, 0) fails :unfillable
}

test "an order for no breed, or for three, is refused" {
  expect Order.of([], 8) fails :miswritten
  expect Order.of([Count(21, :pisan), Count(9, :lop), Count(1, :dandy)], 8) fails :miswritten
}

// Over eight months, Pisans are worth 21, 13, 8, 5, 3, 2, 1 and 1, and Lops 9, 6, 4, 3, 2, 1, 1
// and 1.
pub fn pisans_and_lops(first: Int, second: Int) -> Order {
  Order.of([Count(first, :pisan), Count(second, :lop)], 8)
}

test "two breeds that both want March take three presses" {
  order = pisans_and_lops(21, 9)
  expect order.par() == 3 and order.quotas.map(quota => quota.total(order.best)) == [21, 9]
}

test "a double order is refused unless two breeds compete for it, and can both be filled" {
  // These take March and April, as they would alone.
  expect pisans_and_lops(21, 6) fails :uncontested

  // Neither of these can do without March.
  expect pisans_and_lops(34, 19) fails :unfillable
  expect pisans_and_lops(21, 0) fails :miswritten
  expect pisans_and_lops(0, 9) fails :miswritten
  expect Order.of([Count(21, :pisan), Count(21, :pisan)], 8) fails :miswritten
}
