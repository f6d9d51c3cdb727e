test "an order of 100 classic pairs takes 89, 8 and 3" {
  order = Order.of(:pisan, 12, 100) else panic("the order was refused")
  expect order.par() == 3 and order.quotas[0].total(order.best) == 100
  expect [1, 6, 8].all(month => order.best[month] == :pisan)
}

test "an order can be for one pair, or for a press in every month, and no more" {
  expect Order.of(:pisan, 6, 1)?.par() == 1
  expect Order.of(:pisan, 6, 20)?.par() == 6
  expect Order.of(:pisan, 6, 21) is none and Order.of(:pisan, 6, 0) is none
  expect Order.of(:pisan, 0, 1) is none
}

// Over eight months, Pisans are worth 21, 13, 8, 5, 3, 2, 1 and 1, and Lops 9, 6, 4, 3, 2, 1, 1
// and 1.
pub fn pisans_and_lops(pisans: Int, lops: Int) -> Order {
  Order.double(Count { breed: :pisan, wanted: pisans }, Count { breed: :lop, wanted: lops }, 8)
}

test "two breeds that both want March take three presses" {
  order = pisans_and_lops(21, 9)
  expect order.par() == 3 and order.quotas.map(quota => quota.total(order.best)) == [21, 9]
}

test "a double order is refused unless two breeds compete for it, and can both be filled" {
  // These take March and April, as they would alone.
  expect pisans_and_lops(21, 6) fails :uncontested

  // Neither of these can do without March.
  expect pisans_and_lops(34, 19) fails :unfillable
  expect pisans_and_lops(21, 0) fails :miswritten
  expect pisans_and_lops(0, 9) fails :miswritten
  count = Count { breed: :pisan, wanted: 21 }
  expect Order.double(count, count, 8) fails :miswritten
}
