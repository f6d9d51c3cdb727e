test "an order of 100 classic pairs takes 89, 8 and 3" {
  order = Order.of(:pisan, 12, 100) else panic("the order was refused")
  expect order.par() == 3 and order.quotas[0].total(order.best) == 100
  expect [1, 6, 8].all(month => order.best[month] == :pisan)
}

test "an order can be for one pair, or for a press in every month, and no more" {
  expect Order.of(:pisan, 6, 1)?.par() == 1
  expect Order.of(:pisan, 6, 20)?.par() == 6
  expect Order.of(:pisan, 6, 21) is none and Order.of(:pisan, 6, 0) is none
  expect Order.of(:pisan, 0, 1) is none
}
