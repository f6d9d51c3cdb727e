import ./warren { played }

// The months of this calendar are worth 21, 13, 8, 5, 3, 2, 1 and 1.
fn verdict_for(months: [Int]) -> Verdict { judge(played(:pisan, 8, 18, months)) }

test "an exact order gets a ribbon, by how near it is to par" {
  expect verdict_for([1, 3]) == :won(:blue)
  expect verdict_for([1, 4, 5]) == :won(:red)
  expect verdict_for([1, 4, 6, 7]) == :won(:yellow)
}

test "one pair out is a miss" {
  expect verdict_for([1, 4, 6]) == :missed([-1])
  expect verdict_for([1, 3, 7]) == :missed([1])
  expect verdict_for([]) == :missed([-18])
}
