// Checks banded keys on small examples, from outside the package.
import mondrian { Key, Minimum, Variety, banded, fits, ordered, split }
import ./helpers { described, summaries }

fn itself(age: Int) -> Int { age }
fn by_bands(starts: [Int]) -> List<Key<Int>> { [banded("age", itself, starts)] }

fn summaries_of(ages: [Int], starts: [Int], min_size: Minimum) -> List<Text> {
  summaries(split(ages, by_bands(starts), min_size))
}

const eight_ages: List<Int> = [22, 27, 31, 33, 38, 44, 52, 61]

test "groups are cut between bands, and described by whole ones" {
  expect summaries_of(eight_ages, [50, 30, 40, 30], min_size: 3)
    == ["age under 40 (5, too_small)", "age 40 and over (3, too_small)"]
  expect summaries_of(eight_ages, [50, 30, 40, 30], min_size: 2) == [
    "age under 30 (2, one_band)",
    "age 30 to 39 (3, one_band)",
    "age 40 and over (3, too_small)",
  ]
}

test "a newcomer fits the group that has their band" {
  keys = by_bands([50, 30, 40, 30])
  groups = split(eight_ages, keys, min_size: 3)
  expect groups.map(group => group.description.terms[0].extent)
    == [:bands(none, 39), :bands(40, none)]

  for (age, expected) in [(-5, 0), (39, 0), (40, 1), (120, 1)] {
    for at, group in groups {
      expect fits(age, keys, group.description) == (at == expected)
    }
  }
}

test "a band is never cut, even if its members' numbers differ" {
  ages = [31, 31, 36, 38]
  expect summaries_of(ages, [30, 40, 50], min_size: 2) == ["age 30 to 39 (4, one_band)"]
  expect summaries_of(ages, [], min_size: 2) == ["age any (4, one_band)"]
  expect summaries_of(ages, [31, 32], min_size: 2)
    == ["age 31 (2, one_band)", "age 32 and over (2, one_band)"]
  expect "{split(ages, by_bands([]), min_size: 2)[0].reasons[0]}"
    == "age: all of its members are in one band"
}

test "an open end is printed as open, even if it has room for just one number" {
  keys = [banded("n", itself, [-9223372036854775807, 9223372036854775807])]
  expect described(split([Int.min_value(), Int.max_value()], keys, min_size: 1))
    == ["n under -9223372036854775807", "n 9223372036854775807 and over"]
}

fn parity(age: Int) -> Text { "{age % 2}" }

test "a reason only speaks of the cuts between bands" {
  // An ordered key would be cut after 21.
  ages = [20, 21, 22, 23, 30, 32]
  variety = Variety { at_least: 2, answer: parity }
  expect split(ages, [ordered("age", itself)], min_size: 2, variety).size == 2
  expect split(ages, by_bands([30]), min_size: 2, variety).map(group => group.reasons[0].obstacle)
    == [:too_alike]
}

test "the description's range decides what fits, whatever the key's starts are" {
  keys = [by_bands([30, 40]), by_bands([18]), by_bands([]), [ordered("age", itself)]]
  thirties = split([31, 38], keys[0], min_size: 2)[0].description
  exact = split([31, 38], keys[3], min_size: 2)[0].description
  age = each(29..=40)
  for asked in keys {
    expect fits(age, asked, thirties) == (30 <= age <= 39)
    expect fits(age, asked, exact) == (31 <= age <= 38)
  }
}

data Person { age: Int, pay: Int }

fn age(person: Person) -> Int { person.age }
fn pay(person: Person) -> Int { person.pay }

test "a span counts the empty bands too" {
  // Pay parts the four from the others, and then spans half of its range. Their ages span either
  // two or three of the four steps, so only the empty bands decide which key is the wider.
  for (older, first_group) in [(45, [0, 2]), (55, [0, 1])] {
    four = [20, older].flat_map(age => [0, 50].map(pay => Person { age, pay }))
    staff = four + List.filled(4, Person { age: 65, pay: 100 })
    keys = [ordered("pay", pay), banded("age", age, [30, 40, 50, 60])]
    expect split(staff, keys, min_size: 2)[0].members == first_group
  }
}
