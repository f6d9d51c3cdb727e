// The tests' own search for par. It tries every total, and shares nothing with `best_plan`.

const no_limit = (Int.max_value(), Int.max_value())

// The fewest presses for each pair of totals that a calendar can bring, up to `most`. The worths
// are each month's, for one breed or two. With one, the second total is always 0.
pub fn pars_by_totals(worths: [List<Int>], most: (Int, Int) = no_limit) -> Map<(Int, Int), Int> {
  var fewest = Map<(Int, Int), Int>()
  fewest[(0, 0)] = 0
  for month in 0..worths[0].size {
    for (a, b), count in copy fewest {
      for side, row in worths {
        totals = if side == 0 { (a + row[month], b) } else { (a, b + row[month]) }
        if totals.0 > most.0 or totals.1 > most.1 { continue }
        fewest[totals] = min(count + 1, fewest.get(totals) else count + 1)
      }
    }
  }

  fewest
}

// The fewest presses that bring just so many pairs of each breed, if any do.
pub fn fewest_presses(worths: [List<Int>], wanted: [Int]) -> Int? {
  totals = (wanted[0], if wanted is [_, second] { second } else { 0 })
  copy pars_by_totals(worths, most: totals).get(totals)
}

test "the search of every total uses each month once, for one breed or the other" {
  expect fewest_presses([[22, 16, 11, 4, 1]], [27]) == 2
  expect fewest_presses([[5, 2]], [4]) is none and fewest_presses([[5, 2]], [-2]) is none
  expect fewest_presses([[3, 2, 1], [2, 1, 1]], [3, 2]) == 3
  expect fewest_presses([[3, 2, 1], [2, 1, 1]], [6, 1]) is none
}
