test "a range has both of its ends and nothing beyond them" {
  twenties = Extent.range(20, 29)
  expect covers(twenties, :number(each(20, 25, 29)))
  expect not covers(twenties, :number(each(19, 30)))
  expect not covers(twenties, :category("25"))
}

test "a category has to be spelled exactly" {
  north = Extent.one_of(["Leeds", "York"])
  expect covers(north, :category("York"))
  expect not covers(north, :category(each("york", "Bath", "")))
  expect not covers(north, :number(0))
}

test "a description reads as a line of text" {
  description = Description {
    terms: [
      Term { key: "age", extent: :range(20, 29) },
      Term { key: "tenure", extent: :range(3, 3) },
      Term { key: "office", extent: :one_of(["Leeds", "York"]) },
    ],
  }

  expect "{description}" == "age 20 to 29, tenure 3, office Leeds or York"
  expect "{Description { terms: [] }}" == "all records"
}
