test "a range runs from the members' least number to their greatest" {
  ages = Column.numbers([40, 19, 33, 65, 27])
  expect ages.extent([0, 2, 4]) == :range(27, 40)
  expect ages.extent([3]) == :range(65, 65)
}

test "the members' categories are listed once each, in order" {
  offices = Column.categories(["York", "Leeds", "Bath", "York"])
  expect offices.extent([0, 2, 3]) == :one_of(["Bath", "York"])
}

test "a span is the greatest number less the least, or the number of categories less one" {
  expect Column.numbers([40, 19, 33]).span(:range(19, 40), [0, 1, 2]) == 21
  offices = Column.categories(["York", "Bath", "York"])
  expect offices.span(:one_of(["Bath", "York"]), [0, 1, 2]) == 1
}
