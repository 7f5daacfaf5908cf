data Person { age: Int, office: Text = "York", answer: Text = "yes" }

fn age(person: Person) -> Int { person.age }
fn office(person: Person) -> Text { person.office }
fn answer(person: Person) -> Text { person.answer }

fn age_and_office() -> List<Key<Person>> { [ordered("age", age), categorical("office", office)] }

test "a record fits a description only if it fits on every key" {
  description = Description {
    terms: [
      Term { key: "age", extent: :range(20, 29) },
      Term { key: "office", extent: :one_of(["Leeds", "York"]) },
    ],
  }

  expect fits(Person { age: 29, office: "Leeds" }, age_and_office(), description)
  expect not fits(Person { age: 30, office: "Leeds" }, age_and_office(), description)
  expect not fits(Person { age: 29, office: "Bath" }, age_and_office(), description)
}

test "a key reads its value from every record" {
  staff = [Person { age: 41, office: "Bath" }, Person { age: 23 }]
  expect ordered("age", age).column(staff) == :numbers([41, 23])
  expect categorical("office", office).column(staff) == :categories(["Bath", "York"])
}

fn aged(ages: [Int]) -> List<Person> { ages.map(age => Person { age }) }
fn described(groups: [Group]) -> List<Text> { groups.map(group => "{group.description}") }
fn answers(at_least: Minimum) -> Variety<Person> { Variety { at_least, answer } }

test "groups come with their members, descriptions and reasons" {
  groups = split(aged([50, 21, 34, 58, 25, 30, 30]), age_and_office(), min_size: 3)
  expect groups.map(group => group.members) == [[1, 4, 5, 6], [0, 2, 3]]
  expect described(groups) == ["age 21 to 30, office York", "age 34 to 58, office York"]
  expect groups[0].reasons.map(reason => "{reason}")
    == ["age: every cut leaves a side too small", "office: all of its members have the same value"]
}

test "the key that spans most of its whole range is cut next" {
  staff = [20, 21, 60, 61].flat_map(age => ["Bath", "York"].map(office => Person { age, office }))

  // Both keys start as wide, so age is cut first. After that, office is the wider.
  expect described(split(staff, age_and_office(), min_size: 2)) == [
    "age 20 to 21, office Bath",
    "age 20 to 21, office York",
    "age 60 to 61, office Bath",
    "age 60 to 61, office York",
  ]
}

test "three of five categories are as wide as half of a range" {
  elders = [Person { age: 119, office: "Ripon" }] + aged([120, 120, 120])
  for (oldest, first_group) in [(69, [0, 3]), (70, [0, 1])] {
    young = [(20, "Bath"), (21, "Hull"), (22, "Leeds"), (oldest, "Bath")]
    staff = young.map(((age, office)) => Person { age, office }) + elders

    // Age parts the young from the elders. Then it wins only if it spans 50 of its 100 years.
    expect split(staff, age_and_office(), min_size: 2)[0].members == first_group
  }
}

test "a narrower key is cut if the widest can't be" {
  staff = [Person { age: 90, office: "Bath" }, Person { age: 20, office: "Bath" }] + aged([20, 20])
  expect described(split(staff, age_and_office(), min_size: 2))
    == ["age 20 to 90, office Bath", "age 20, office York"]
}

test "a group isn't split if a side would all give the same answer" {
  staff = [Person { age: 20, answer: "no" }] + aged([30, 40, 50])
  expect split(staff, age_and_office(), min_size: 2).size == 2

  groups = split(staff, age_and_office(), min_size: 2, variety: answers(2))
  expect described(groups) == ["age 20 to 50, office York"]
  expect groups[0].reasons[0] == Reason { key: "age", obstacle: :too_alike }
}

test "the request is refused if the records as a whole fall short" {
  expect split(aged([]), age_and_office(), min_size: 1) fails :too_few_records(Shortfall {
    found: 0,
    needed: 1,
  })

  expect split(aged([20, 30, 40]), age_and_office(), min_size: 4) fails :too_few_records(Shortfall {
    found: 3,
    needed: 4,
  })

  expect split(
    aged([20, 30, 40]),
    age_and_office(),
    min_size: 1,
    variety: answers(2),
  ) fails :too_few_answers(Shortfall { found: 1, needed: 2 })
}

test "the largest minimums are refused like any others" {
  most = Int.max_value()
  expect split(aged([20]), age_and_office(), min_size: most) fails :too_few_records(Shortfall {
    found: 1,
    needed: most,
  })

  expect split(aged([20]), age_and_office(), min_size: 1, variety: Variety {
    at_least: most,
    answer,
  }) fails :too_few_answers(Shortfall { found: 1, needed: most })
}

test "equal records stay together, however many there are" {
  groups = split(aged(List.filled(100, 30) + [31]), age_and_office(), min_size: 1)
  expect groups.map(group => group.members.size) == [100, 1]
}

test "with no keys there's one group" {
  expect described(split(aged([20, 30]), List<Key<Person>>(), min_size: 1)) == ["all records"]
}

test "a key may span all of Int" {
  groups = split(aged([Int.max_value(), Int.min_value(), -1, 0]), age_and_office(), min_size: 2)
  expect groups.map(group => group.description.terms[0].extent)
    == [:range(Int.min_value(), -1), :range(0, Int.max_value())]
}

data Shift { start: Int, end: Int }

fn start(shift: Shift) -> Int { shift.start }
fn end(shift: Shift) -> Int { shift.end }

// The first cut leaves the corners of a rectangle, which spans a part of each key's whole range.
// Returns the position of the key that they're then cut on.
fn key_that_is_cut(parts: (Int, Int), wholes: (Int, Int)) -> Int {
  corners = [0, parts.0].flat_map(start => [0, parts.1].map(end => Shift { start, end }))
  shifts = corners + List.filled(4, Shift { start: wholes.0, end: wholes.1 })
  groups = split(shifts, [ordered("start", start), ordered("end", end)], min_size: 2)
  if groups[0].members == [0, 1] { 0 } else { 1 }
}

test "widths are compared exactly, even for times in nanoseconds" {
  year = 365 * 24 * 3600 * 1_000_000_000
  expect key_that_is_cut(parts: (1, year + 1), wholes: (2, 2 * year)) == 1

  // These are as wide, so the first is cut.
  third = year + each(0..16)
  expect key_that_is_cut(parts: (1, third), wholes: (3, 3 * third)) == 0
  expect key_that_is_cut(parts: (third, 1), wholes: (3 * third, 3)) == 0
}

// These staff make the search try every division of their offices. Each office has an answer of its
// own, except for the smallest, which has plenty. A side needs an answer for each office, so both
// need the smallest, and the search only finds that out when it comes to deal it, last of all.
fn hardest_staff(office_count: Size) -> List<Person> {
  var staff = List.filled_by(office_count + 1, at => Person { age: 30, answer: "view {at}" })
  for number in 1..office_count {
    staff.grow_by(office_count + 2, Person { age: 30, office: "{number}", answer: "{number}" })
  }

  staff
}

fn by_office() -> List<Key<Person>> { [categorical("office", office)] }
fn obstacles(groups: [Group]) -> List<Obstacle> { groups.map(group => group.reasons[0].obstacle) }

test "the default search limit is enough for the hardest 14 categories" {
  expect obstacles(split(hardest_staff(14), by_office(), 1, answers(14))) == [:too_alike]
}

test "a limit above the default settles what the default gives up on" {
  staff = hardest_staff(15)
  expect obstacles(split(staff, by_office(), 1, answers(15))) == [:gave_up]
  expect obstacles(split(staff, by_office(), 1, answers(15), search_limit: 20_000)) == [:too_alike]
}

test "a limit below the default is kept to the move" {
  // Five offices can be dealt in 1 + 2 + 4 + 8 + 16 moves, and six of those are free.
  staff = hardest_staff(6)
  expect obstacles(split(staff, by_office(), 1, answers(6), search_limit: 24)) == [:gave_up]
  expect obstacles(split(staff, by_office(), 1, answers(6), search_limit: 25)) == [:too_alike]
}

// Even dealing misses the one division into 14 and 14.
fn awkward_offices(age: Int) -> List<Person> {
  [("Bath", 7), ("Hull", 7), ("Leeds", 5), ("Ripon", 5), ("York", 4)].flat_map(
    ((office, headcount)) => List.filled(headcount, Person { age, office })
  )
}

test "a search that gives up leaves the other keys to be cut, and the limit holds at every depth" {
  staff = awkward_offices(20) + awkward_offices(60)
  expect split(staff, age_and_office(), min_size: 14).map(group => group.members.size)
    == [14, 14, 14, 14]
  expect split(staff, age_and_office(), min_size: 14, search_limit: 0)
      .map(group => (group.members.size, group.reasons[1].obstacle))
    == [(28, :gave_up), (28, :gave_up)]

  office_first = age_and_office().reversed()
  expect described(split(staff, office_first, min_size: 28))
    == ["office Bath or Hull, age 20 to 60", "office Leeds or Ripon or York, age 20 to 60"]
  expect split(staff, office_first, min_size: 28, search_limit: 0)
      .map(group => group.description.terms[1].extent)
    == [:range(20, 20), :range(60, 60)]
}

test "a category with the word or in it isn't printed like two categories" {
  staff = ["Bath", "Bath or York", "Bath or York", "York"].map(office => Person { age: 30, office })
  expect described(split(staff, by_office(), min_size: 2))
    == [`office "Bath or York"`, "office Bath or York"]
}

test "a large variety doesn't make an easy division slow" {
  staff = List.filled_by(200_000, at => Person { age: 30, office: "{at % 4}", answer: "{at}" })
  groups = split(staff, by_office(), min_size: 1, variety: answers(100_000))
  expect described(groups) == ["office 0 or 2", "office 1 or 3"]
}
