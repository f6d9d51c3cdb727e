// The best plan for one breed, as whether to press in each month.
fn best_alone(worths: [Int], wanted: Int) -> List<Bool>? {
  plan = try best_plan([Quota { breed: :pisan, wanted, worths }])
  plan.map(choice => choice == :pisan)
}

test "the best plan may pass over the largest month that fits" {
  // Taking 22 first would need 22 + 4 + 1.
  expect best_alone([22, 16, 11, 4, 1], 27) == [false, true, true, false, false]
}

test "a month can't be used twice" {
  expect best_alone([5, 2], 4) is none
  expect best_alone([2, 1, 1], 4) == [true, true, true]
}

test "there's no plan for too many, or for fewer than none" {
  expect best_alone([2, 1], 4) is none and best_alone([2, 1], -1) is none
  expect best_alone([], 1) is none
}

// Tries every set of months, as the bits of a number.
fn fewest_by_trying_all(worths: [Int], wanted: Int) -> Int? {
  var counts = List<Int>()
  for bits in 0..(1 << worths.size) {
    var total = 0, count = 0
    for month, worth in worths {
      if ((bits >> month) & 1) == 0 { continue }
      total += worth
      count += 1
    }

    if total == wanted { counts.push(count) }
  }

  counts.min()
}

test "for one breed, the search agrees with trying every plan" (drawn: [u8; 7], wanted: u8) {
  worths = drawn.map(worth => Int(worth % 20))
  found =
    best_plan([Quota { breed: :pisan, wanted: wanted % 80, worths }]).map(plan => presses(plan))
  expect found == fewest_by_trying_all(worths, wanted % 80)
}

// Tries every plan, as the digits of a number in base 3. A 2 lets the month go by.
fn fewest_for_two(quotas: [Quota]) -> Int? {
  months = quotas[0].worths.size
  var counts = List<Int>()
  for number in 0..3.pow(months) {
    var totals = [0, 0], count = 0
    for month in 0..months {
      digit = number / 3.pow(month) % 3
      if digit == 2 { continue }
      totals[digit] += quotas[digit].worths[month]
      count += 1
    }

    if totals == [quotas[0].wanted, quotas[1].wanted] { counts.push(count) }
  }

  counts.min()
}

test "for two breeds, the search agrees with trying every plan" (
  drawn: [(u8, u8); 6],
  wanted: (u8, u8),
) {
  quotas = [
    Quota { breed: :pisan, wanted: wanted.0 % 16, worths: drawn.map(it => Int(it.0 % 8)) },
    Quota { breed: :lop, wanted: wanted.1 % 16, worths: drawn.map(it => Int(it.1 % 8)) },
  ]
  expect best_plan(quotas).map(plan => presses(plan)) == fewest_for_two(quotas)
}
