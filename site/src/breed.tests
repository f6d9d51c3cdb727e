test "the classic breed follows Fibonacci's numbers" {
  expect Breed.pisan.worths(12) == [144, 89, 55, 34, 21, 13, 8, 5, 3, 2, 1, 1]
}

test "each breed but the classic raises the families that were worked out by hand" {
  expect Breed.quicksilver.worths(6) == [32, 16, 8, 4, 2, 1]
  expect Breed.lop.worths(9) == [13, 9, 6, 4, 3, 2, 1, 1, 1]
  expect Breed.dandy.worths(7) == [33, 20, 12, 7, 4, 2, 1]
  expect Breed.harlequin.worths(9) == [24, 16, 11, 7, 5, 3, 2, 1, 1]
  expect Breed.angora.worths(11) == [22, 16, 11, 8, 6, 4, 3, 2, 1, 1, 1]
}

test "a calendar of no months has no worths" { expect Breed.pisan.worths(0).is_empty() }

test "a pair is young, then breeds, and then retires" {
  stages = List.filled_by(6, age => Breed.harlequin.stage_at(age))
  expect stages == [:young, :young, :breeding, :breeding, :breeding, :retired]
  expect Breed.pisan.stage_at(1000) == :breeding
}

test "the displayed rule gives the breed's own ages" {
  expect Breed.quicksilver.rule()
    == "A pair has its first new pair at 1 month old, and then another every month."
  expect Breed.angora.rule()
    == "A pair has its first new pair at 3 months old, and one a month until its last at 6. Then it retires, but still counts."
}
