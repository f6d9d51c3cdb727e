import ./warren

test "the parade groups everyone by founding pair" {
  // The pairs arrive as: first founders, second founders, then a child of the first, and then one
  // of each.
  expect families(warren.played(:pisan, 4, 5, [0, 1])) == [
    Family { founded: 0, breed: :pisan, members: [0, 2, 3] },
    Family { founded: 1, breed: :pisan, members: [1, 4] },
  ]
}

test "with no presses, there's nobody to march" {
  expect families(warren.played(:pisan, 4, 5, [])).is_empty()
}
