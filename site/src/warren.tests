import ./order { Count, pisans_and_lops }

// Plays an order as far as a month, with each of its breeds released in the months given.
fn played_to(order: Order, last: Int, presses: [List<Int>]) -> Warren {
  var warren = Warren(order)
  loop {
    for side, quota in order.quotas {
      if presses[side].has(warren.month) { _ = warren.release(quota.breed) }
    }

    if warren.month == last { return warren }
    warren.flip()
  }
}

// A whole calendar, for one breed.
pub fn played(breed: Breed, months: Size, wanted: Int, presses: [Int]) -> Warren {
  played_to(Order.of([Count(wanted, breed)], months), months - 1, [presses.list()])
}

// An order for 21 Pisans and 9 Lops.
pub fn played_double(pisans: [Int], lops: [Int], until: Int = 7) -> Warren {
  played_to(pisans_and_lops(21, 9), until, [pisans.list(), lops.list()])
}

test "one classic pair matures for a month, and then breeds every month" {
  warren = played(:pisan, 5, 5, [0])
  expect warren.pairs.map(pair => pair.born) == [0, 2, 3, 4, 4]
  expect warren.pairs.map(pair => pair.parent) == [none, some(0), some(0), some(0), some(1)]
}

test "a retired pair has no more young, but still counts" {
  warren = played(:dandy, 5, 12, [0])
  expect warren.pairs.count(pair => pair.parent == 0) == 2
  expect warren.pairs.size == 12
}

test "a second press in a month does nothing" {
  var warren = played(:pisan, 1, 1, [])
  expect warren.release(:pisan) and not warren.release(:pisan)
  expect warren.pairs.size == 1
}

test "each family grows to the worth of its month" (breed: Breed, plan: [Bool; 9]) {
  months = List.filled_by(9, month => month).filter(month => plan[month])
  warren = played(breed, 9, 1, months)
  quota = warren.order.quotas[0]
  for month, worth in quota.worths {
    expect warren.pairs.count(pair => pair.family == month) == if plan[month] { worth } else { 0 }
  }

  expect warren.promised(quota) == warren.pairs.size
}

test "two breeds share a meadow, each by its own rule, and a month's first press stands" {
  warren = played_double([0], [0, 1], until: 4)
  expect warren.pressed[..2] == [some(Breed.pisan), some(Breed.lop)]
  expect warren.pairs.filter(pair => pair.breed == :pisan).map(pair => pair.born) == [0, 2, 3, 4, 4]
  expect warren.pairs.filter(pair => pair.breed == :lop).map(pair => pair.born) == [1, 4]
}
