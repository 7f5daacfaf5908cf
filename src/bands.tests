test "a band runs from its start to just under the next, whatever order they're given in" {
  expect Bands([50, 30, 40, 30], [29, 30, 39, 40, 49, 50]).indexes == [0, 1, 1, 2, 2, 3]
  expect Bands([], [-7, 90]).indexes == [0, 0]
}

test "an extent covers its bands whole, and is open beyond the starts" {
  bands = Bands([30, 40, 50], [25, 35, 45, 55])
  expect bands.extent(1, 2) == :bands(30, 49)
  expect bands.extent(0, 1) == :bands(none, 39)
  expect bands.extent(3, 3) == :bands(50, none)
  expect bands.extent(0, 3) == :bands(none, none)
}

test "a band may start at either limit of an Int" {
  (least, most) = (Int.min_value(), Int.max_value())
  bands = Bands([most, least], [least, most])
  expect bands.indexes == [1, 2]
  expect bands.extent(1, 1) == :bands(least, most - 1)
  expect bands.extent(2, 2) == :bands(most, none)
}
