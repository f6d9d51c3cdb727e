import ./warren { played, played_double }

// The months of this calendar are worth 21, 13, 8, 5, 3, 2, 1 and 1.
fn verdict_for(months: [Int]) -> Verdict { judge(played(:pisan, 8, 18, months)) }

test "an exact order gets a ribbon, by how near it is to par" {
  expect verdict_for([1, 3]) == :won(:blue)
  expect verdict_for([1, 4, 5]) == :won(:red)
  expect verdict_for([1, 4, 6, 7]) == :won(:yellow)
}

test "one pair out is a miss" {
  expect verdict_for([1, 4, 6]) == :missed([-1])
  expect verdict_for([1, 3, 7]) == :missed([1])
  expect verdict_for([]) == :missed([-18])
}

test "a double order's ribbon goes by the presses of both breeds together" {
  expect judge(played_double([0], [1, 3])) == :won(:blue)
  expect judge(played_double([1, 2], [0])) == :won(:blue)
  expect judge(played_double([0], [1, 4, 5])) == :won(:red)
  expect judge(played_double([0], [1, 5, 6, 7])) == :won(:yellow)
}

test "the right total with the wrong split is a miss, and so is one exact count" {
  expect judge(played_double([0, 2], [5])) == :missed([8, -8])
  expect judge(played_double([0], [1])) == :missed([0, -3])
}
