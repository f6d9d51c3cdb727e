import ./totals { fewest_presses }

test "the market has an order for any luck" (breed: Breed, luck: Size) {
  [quota] = market_order(breed, luck).quotas else panic("it isn't for one breed")
  expect quota.breed == breed and 90 <= quota.wanted <= 460
}

test "the market's order depends on the luck" {
  breed = Breed.all[each(0..Breed.all.size)]
  sizes = List.filled_by(100, luck => market_order(breed, Size(luck)).quotas[0].wanted)
  expect Set.of(sizes).size == 100
}

test "the market's double orders vary, take in any two breeds, and keep to its terms" {
  set_time_limit(120s)
  var pairings = Set<(Breed, Breed)>(), counts = Set<(Int, Int)>()
  for luck in 0..200 {
    order = double_market_order(Size(luck))
    [first, second] = order.quotas else panic("it isn't for two breeds")
    expect first.wanted >= 10 and second.wanted >= 10 and first.breed != second.breed
    alone = order.quotas.sum(quota => {
      fewest_presses([quota.worths], [quota.wanted]) else panic("it can't be filled")
    })

    expect alone < order.par() <= 8
    expect order.months() == if [first.breed, second.breed].has(:quicksilver) { 9 } else { 11 }
    pairings.add((first.breed, second.breed))
    counts.add((first.wanted, second.wanted))
  }

  expect pairings.size == 30 and counts.size > 190
}
