test "a run has to make whole bundles" {
  expect PrintRun(1010, 10, 25).bundles == 40
  expect PrintRun(10, 10, 25).bundles == 0
  expect PrintRun(1010, 0, 25) fails :loose_copies(10)
  expect PrintRun(100, 125, 25) fails :reserve_too_large
}
