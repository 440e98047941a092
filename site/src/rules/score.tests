expect stars_for(3, 3, false) == 3
expect stars_for(4, 3, false) == 2
expect stars_for(2, 3, true) == 2
expect stars_for(4, 3, true) == 1

test "the record keeps the best result for each puzzle" {
  var progress = Progress()
  progress.record("Echo", 2)
  progress.record("Echo", 1)
  progress.record("Oops", 3)
  expect ["Echo", "Oops", "Butterfly"].map(title => progress.stars(title)) == [2, 3, 0]
}
