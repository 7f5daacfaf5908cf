data Person { age: Int, office: Text = "York", answer: Text = "yes" }

fn age(person: Person) -> Int { person.age }
fn office(person: Person) -> Text { person.office }
fn answer(person: Person) -> Text { person.answer }

fn age_and_office() -> List<Key<Person>> { [ordered("age", age), categorical("office", office)] }

test "a record fits a description only if it fits on every key" {
  description = Description {
    terms: [
      Term { key: "age", extent: :range(20, 29) },
      Term { key: "office", extent: :one_of(["Leeds", "York"]) },
    ],
  }

  expect fits(Person { age: 29, office: "Leeds" }, age_and_office(), description)
  expect not fits(Person { age: 30, office: "Leeds" }, age_and_office(), description)
  expect not fits(Person { age: 29, office: "Bath" }, age_and_office(), description)
}

test "a key reads its value from every record" {
  staff = [Person { age: 41, office: "Bath" }, Person { age: 23 }]
  expect ordered("age", age).column(staff) == :numbers([41, 23])
  expect categorical("office", office).column(staff) == :categories(["Bath", "York"])
}

fn aged(ages: [Int]) -> List<Person> { ages.map(age => Person { age }) }
fn described(groups: [Group]) -> List<Text> { groups.map(group => "{group.description}") }
fn two_answers() -> Variety<Person> { Variety { at_least: 2, answer } }

test "groups come with their members, descriptions and reasons" {
  groups = split(aged([50, 21, 34, 58, 25, 30, 30]), age_and_office(), min_size: 3)
  expect groups.map(group => group.members) == [[1, 4, 5, 6], [0, 2, 3]]
  expect described(groups) == ["age 21 to 30, office York", "age 34 to 58, office York"]
  expect groups[0].reasons.map(reason => "{reason}")
    == ["age: every cut leaves a side too small", "office: all of its members have the same value"]
}

test "the key that spans most of its whole range is cut next" {
  staff = [20, 21, 60, 61].flat_map(age => ["Bath", "York"].map(office => Person { age, office }))

  // Both keys start as wide, so age is cut first. After that, office is the wider.
  expect described(split(staff, age_and_office(), min_size: 2)) == [
    "age 20 to 21, office Bath",
    "age 20 to 21, office York",
    "age 60 to 61, office Bath",
    "age 60 to 61, office York",
  ]
}

test "a narrower key is cut if the widest can't be" {
  staff = [Person { age: 90, office: "Bath" }, Person { age: 20, office: "Bath" }] + aged([20, 20])
  expect described(split(staff, age_and_office(), min_size: 2))
    == ["age 20 to 90, office Bath", "age 20, office York"]
}

test "a group isn't split if a side would all give the same answer" {
  staff = [Person { age: 20, answer: "no" }] + aged([30, 40, 50])
  expect split(staff, age_and_office(), min_size: 2).size == 2

  groups = split(staff, age_and_office(), min_size: 2, variety: two_answers())
  expect described(groups) == ["age 20 to 50, office York"]
  expect groups[0].reasons[0] == Reason { key: "age", obstacle: :too_alike }
}

test "the request is refused if the records as a whole fall short" {
  expect split(aged([]), age_and_office(), min_size: 1) fails :too_few_records(Shortfall {
    found: 0,
    needed: 1,
  })

  expect split(aged([20, 30, 40]), age_and_office(), min_size: 4) fails :too_few_records(Shortfall {
    found: 3,
    needed: 4,
  })

  expect split(
    aged([20, 30, 40]),
    age_and_office(),
    min_size: 1,
    variety: two_answers(),
  ) fails :too_few_answers(Shortfall { found: 1, needed: 2 })
}

test "the largest minimums are refused like any others" {
  most = Int.max_value()
  expect split(aged([20]), age_and_office(), min_size: most) fails :too_few_records(Shortfall {
    found: 1,
    needed: most,
  })

  expect split(aged([20]), age_and_office(), min_size: 1, variety: Variety {
    at_least: most,
    answer,
  }) fails :too_few_answers(Shortfall { found: 1, needed: most })
}

test "equal records stay together, however many there are" {
  groups = split(aged(List.filled(100, 30) + [31]), age_and_office(), min_size: 1)
  expect groups.map(group => group.members.size) == [100, 1]
}

test "with no keys there's one group" {
  expect described(split(aged([20, 30]), List<Key<Person>>(), min_size: 1)) == ["all records"]
}

test "a key may span all of Int" {
  groups = split(aged([Int.max_value(), Int.min_value(), -1, 0]), age_and_office(), min_size: 2)
  expect groups.map(group => group.description.terms[0].extent)
    == [:range(Int.min_value(), -1), :range(0, Int.max_value())]
}
