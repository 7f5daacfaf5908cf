fn places() -> Levels {
  Levels([["UK", "UK", "Canada", "UK"], ["York", "Bath", "York", "York"], ["a", "a", "a", "a"]])
}

test "the level to cut is the broadest at which the members differ, or else the last" {
  expect places().level_to_cut([0, 1, 2]) == 0
  expect places().level_to_cut([0, 3, 1]) == 1
  expect places().level_to_cut([0, 3]) == 2
}

test "paths differ if they differ at any level" {
  expect places().count_paths([0, 1, 2, 3]) == 3
  expect places().count_paths([0, 2]) == 2
  expect places().count_paths([0, 3]) == 1
}
