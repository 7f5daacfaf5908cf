// Checks nested keys on small examples, from outside the package.
import mondrian {
  Branch, Description, Key, Variety, banded, categorical, find_fits, fits, nested, ordered, split,
}
import ./helpers { described, does_panic, summaries }

data Person { country: Text, office: Text, age: Int = 0, answer: Text = "" }

fn country(person: Person) -> Text { person.country }
fn office(person: Person) -> Text { person.office }
fn age(person: Person) -> Int { person.age }
fn answer(person: Person) -> Text { person.answer }

fn place() -> Key<Person> { nested("place", [country, office]) }
fn person_in(country: Str, office: Str, age: Int = 0) -> Person { Person { country, office, age } }

fn staff_of(headcounts: [(Str, Str, Int)]) -> List<Person> {
  headcounts.flat_map(((country, office, count)) => List.filled(count, person_in(country, office)))
}

fn ten_people() -> List<Person> {
  staff_of([
    ("UK", "London", 4),
    ("UK", "York", 2),
    ("UK", "Bath", 1),
    ("France", "Paris", 2),
    ("France", "Lyon", 1),
  ])
}

test "countries are divided first, and then each one's offices" {
  groups = split(ten_people(), [place()], min_size: 3)
  expect summaries(groups) == [
    "place UK > London (4, one_value)",
    "place UK > Bath or York (3, too_small)",
    "place France > Lyon or Paris (3, too_small)",
  ]

  expect groups[1].description.terms[0].extent
    == :branch(Branch { parents: ["UK"], categories: ["Bath", "York"], level_count: 2 })
  for newcomer in [person_in("UK", "Hull"), person_in("France", "York")] {
    expect not groups.any(group => fits(newcomer, [place()], group.description))
  }
}

test "if the countries can't be divided, their offices are neither tried nor described" {
  groups = split(ten_people(), [place()], min_size: 4)
  expect summaries(groups) == ["place France or UK (10, too_small)"]
  expect fits(person_in("UK", "Hull"), [place()], groups[0].description)
  expect not fits(person_in("Norway", "Oslo"), [place()], groups[0].description)
}

test "a reason only speaks of the level that may be cut" {
  staff = ["York", "Bath"].flat_map(office => ["yes", "no"].map(answer => Person {
    country: "UK",
    office,
    answer,
  })) + List.filled(2, Person { country: "France", office: "Lyon", answer: "yes" })

  expect summaries(split(staff, [place()], min_size: 2, variety: Variety { at_least: 2, answer }))
    == ["place France or UK (6, too_alike)"]
}

test "a category with > in it isn't printed like two levels" {
  staff = staff_of([("A > B", "C", 2), ("A", "B > C", 2), ("A", "C", 2)])
  expect described(split(staff, [place()], min_size: 2))
    == [`place A > "B > C"`, "place A > C", `place "A > B" > C`]
  expect described(split(staff, [categorical("place", country)], min_size: 2))
    == ["place A", "place A > B"]
  expect described(split(staff, [nested("place", [country])], min_size: 2))
    == ["place A", `place "A > B"`]
}

test "a search that gives up on the countries doesn't go on to their offices" {
  // Even dealing misses the one division of the countries into 14 and 14.
  countries = [("A", 7), ("B", 7), ("C", 5), ("D", 5), ("E", 4)]
  staff =
    countries.flat_map(((name, count)) => List.filled_by(count, at => person_in(name, "{at}")))
  expect summaries(split(staff, [place()], min_size: 14, search_limit: 0))
    == ["place A or B or C or D or E (28, gave_up)"]
  expect described(split(staff, [place()], min_size: 14)) == ["place A or B", "place C or D or E"]
}

fn six_people() -> List<Person> {
  [("York", 25), ("York", 33), ("Bath", 28), ("Bath", 39)].map(
    ((office, age)) => person_in("UK", office, age)
  ) + [55, 90].map(age => person_in("France", "Lyon", age))
}

fn age_band() -> Key<Person> { banded("age", age, [30, 40, 50]) }

test "banded and nested keys are mixed, widest first" {
  expect described(split(six_people(), [age_band(), place()], min_size: 2)) == [
    "age under 30, place UK > Bath or York",
    "age 50 and over, place France > Lyon",
    "age 30 to 39, place UK > Bath or York",
  ]

  expect described(split(six_people(), [place(), age_band()], min_size: 2)) == [
    "place UK > Bath, age under 40",
    "place UK > York, age under 40",
    "place France > Lyon, age 50 and over",
  ]
}

test "one call finds newcomers' groups in two splits whose keys are in different orders" {
  keys = [age_band(), place()]
  groups = split(six_people(), keys, 2) + split(six_people(), keys.reversed(), 2)
  newcomers = [
    person_in("UK", "York", 29),
    person_in("UK", "Bath", 35),
    person_in("France", "Lyon", 120),
    person_in("UK", "York", 45),
    person_in("UK", "Hull", 35),
  ]

  expect find_fits(newcomers, keys, groups.map(group => group.description))
    == [[0, 4], [2, 3], [1, 5], [], []]
}

fn elders_in_lyon() -> Description {
  split(six_people(), [age_band(), place()], min_size: 2)[1].description
}

test "any ordered or banded key will do for bands, and the keys can be in either order" {
  by_age = each(age_band(), ordered("age", age), banded("age", age, [18]))
  for keys in [[by_age, place()], [place(), by_age]] {
    expect fits(person_in("France", "Lyon", 50), keys, elders_in_lyon())
    expect not fits(person_in("France", "Lyon", 49), keys, elders_in_lyon())
  }
}

test "only a nested key with as many levels will do for a branch, whatever the record is" {
  wrong_key = each(
    categorical("place", country),
    nested("place", [country]),
    nested("place", [country, office, answer]),
  )
  person = person_in("France", "Lyon", each(49, 50))
  expect does_panic(() => fits(person, [age_band(), wrong_key], elders_in_lyon()))
}

test "the number of levels matters even if a description doesn't reach the last" {
  countries = split(ten_people(), [place()], min_size: 4)[0].description
  expect does_panic(() => fits(person_in("UK", "York"), [nested("place", [country])], countries))
}

test "a categorical key isn't the same kind as a nested key with one level" {
  keys = [categorical("place", country), nested("place", [country])]
  at = each(0, 1)
  description = split(ten_people(), [keys[at]], min_size: 4)[0].description
  expect does_panic(() => fits(person_in("UK", "York"), [keys[1 - at]], description))
}

test "a nested key needs a level" {
  var levels: List<fn(Person) -> Text> = [country]
  expect not does_panic(() => nested("place", levels))
  levels.clear()
  expect does_panic(() => nested("place", levels))
}
