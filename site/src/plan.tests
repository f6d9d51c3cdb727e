// The best plan for one breed, as whether to press in each month.
fn best_alone(worths: [Int], wanted: Int) -> List<Bool>? {
  plan = try best_plan([Quota { breed: :pisan, wanted, worths }])
  plan.map(choice => choice == :pisan)
}

test "the best plan may pass over the largest month that fits" {
  // Taking 22 first would need 22 + 4 + 1.
  expect best_alone([22, 16, 11, 4, 1], 27) == [false, true, true, false, false]
}

test "a month can't be used twice" {
  expect best_alone([5, 2], 4) is none
  expect best_alone([2, 1, 1], 4) == [true, true, true]
}

test "there's no plan for too many, or for fewer than none" {
  expect best_alone([2, 1], 4) is none and best_alone([2, 1], -1) is none
  expect best_alone([], 1) is none
}

// Tries every set of months, as the bits of a number.
fn fewest_by_trying_all(worths: [Int], wanted: Int) -> Int? {
  var counts = List<Int>()
  for bits in 0..(1 << worths.size) {
    var total = 0, count = 0
    for month, worth in worths {
      if ((bits >> month) & 1) == 0 { continue }
      total += worth
      count += 1
    }

    if total == wanted { counts.push(count) }
  }

  counts.min()
}

test "the search agrees with trying every plan" (drawn: [u8; 7], wanted: u8) {
  worths = drawn.map(worth => Int(worth % 20))
  found =
    best_plan([Quota { breed: :pisan, wanted: wanted % 80, worths }]).map(plan => presses(plan))
  expect found == fewest_by_trying_all(worths, wanted % 80)
}
