test "a visit begins with the first fair that's left to win, or to better" {
  var progress = Progress {}
  progress.record(:market, :blue)
  expect progress.next_fair() == :green
  for fair in Fair.all {
    progress.record(fair, if fair == :wool { :red } else { :blue })
  }

  expect progress.next_fair() == :wool
  progress.record(:wool, :blue)
  expect progress.next_fair() == :green
}
