// Checks how `fits` pairs keys with terms, from outside the package.
import mondrian { Description, Key, Term, categorical, fits, ordered }
import random
import ./helpers { does_panic }

data Person { age: Int, months: Int = 0, office: Text = "York" }

fn age(person: Person) -> Int { person.age }
fn months(person: Person) -> Int { person.months }
fn office(person: Person) -> Text { person.office }

fn age_and_months() -> List<Key<Person>> { [ordered("age", age), ordered("months", months)] }

// Each of these four has the age that another has as months of service.
fn descriptions_by(keys: [Key<Person>]) -> List<Description> {
  staff = [(24, 50), (30, 60), (50, 24), (60, 30)].map(((age, months)) => Person { age, months })
  mondrian.split(staff, keys, min_size: 2).map(group => group.description)
}

fn fits_each(person: Person, keys: [Key<Person>], descriptions: [Description]) -> List<Bool> {
  descriptions.map(description => fits(person, keys, description))
}

test "a record fits the same group whichever key is listed first" {
  descriptions = descriptions_by(age_and_months())
  expect descriptions.map(description => "{description}")
    == ["age 24 to 30, months 50 to 60", "age 50 to 60, months 24 to 30"]

  for keys in [age_and_months(), age_and_months().reversed()] {
    expect fits_each(Person { age: 24, months: 50 }, keys, descriptions) == [true, false]
    expect fits_each(Person { age: 60, months: 30 }, keys, descriptions) == [false, true]
    expect fits_each(Person { age: 27, months: 55 }, keys, descriptions) == [true, false]
    expect fits_each(Person { age: 27, months: 27 }, keys, descriptions) == [false, false]
  }
}

test "keys of different kinds can be listed in another order" {
  staff = [
    (24, "York"),
    (52, "Leeds"),
    (31, "York"),
    (47, "Bath"),
    (28, "York"),
    (60, "Leeds"),
  ].map(((age, office)) => Person { age, office })
  keys = [ordered("age", age), categorical("office", office)]
  descriptions = mondrian.split(staff, keys, min_size: 3).map(group => group.description)
  expect descriptions.map(description => "{description}")
    == ["age 24 to 31, office York", "age 47 to 60, office Bath or Leeds"]

  expect fits_each(Person { age: 24, office: "York" }, keys.reversed(), descriptions)
    == [true, false]
  expect fits_each(Person { age: 24, office: "Bath" }, keys.reversed(), descriptions)
    == [false, false]
}

test "keys that share a name go with its terms in order" {
  by_age = ordered("n", age)
  by_office = categorical("office", office)
  by_months = ordered("n", months)
  descriptions = descriptions_by([by_age, by_office, by_months])
  expect descriptions.map(description => "{description}")
    == ["n 24 to 30, office York, n 50 to 60", "n 50 to 60, office York, n 24 to 30"]

  person = Person { age: 24, months: 50 }
  expect fits_each(person, [by_office, by_age, by_months], descriptions) == [true, false]
  expect fits_each(person, [by_office, by_months, by_age], descriptions) == [false, true]
}

test "a relabelled description takes keys with the new names" {
  var first = copy descriptions_by(age_and_months())[0]
  first.terms[0].key = "years"
  first.terms[1].key = "service"
  expect "{first}" == "years 24 to 30, service 50 to 60"

  person = Person { age: 24, months: 50 }
  expect fits(person, [ordered("service", months), ordered("years", age)], first)
  expect does_panic(() => fits(person, age_and_months(), first))
}

test "the wrong keys panic, even for a record that fails on another term" {
  first = descriptions_by(age_and_months())[0]
  person = Person { age: each(24, 99), months: 50 }
  by_age = ordered("age", age)
  expect does_panic(() => fits(person, [by_age, ordered("Months", months)], first))
  expect does_panic(() => fits(person, [by_age, categorical("months", office)], first))
  expect does_panic(() => fits(person, [by_age], first))
  expect does_panic(() => fits(person, [by_age, by_age], first))
  expect does_panic(() => fits(person, age_and_months() + [categorical("office", office)], first))
}

test "an ordered key suits a range of bands, and a categorical key doesn't" {
  description = Description { terms: [Term { key: "age", extent: :bands(50, none) }] }
  expect fits(Person { age: 50 }, [ordered("age", age)], description)
  expect not fits(Person { age: 49 }, [ordered("age", age)], description)
  expect does_panic(() => fits(Person { age: 50 }, [categorical("age", office)], description))
}

fn unknown_months(_person: Person) -> Int { panic("this key shouldn't be read") }

test "keys are read in the order of the terms, until the record fails on one" {
  first = descriptions_by(age_and_months())[0]
  keys = [ordered("age", age), ordered("months", unknown_months)]
  expect not fits(Person { age: 99 }, keys, first)
  expect not fits(Person { age: 99 }, keys.reversed(), first)
}

test "with no keys, any record fits" (person: Person) {
  descriptions = descriptions_by([])
  expect descriptions.map(description => "{description}") == ["all records"]
  expect fits_each(person, [], descriptions) == [true]
}

// With only three names, keys often share one.
const names: List<Text> = ["a", "A", ""]

type NameNumber = Int where 0 <= it <= 2

data Field { name: NameNumber, is_ordered: Bool }
data Record { values: List<Int> }

fn number_at(record: Record, at: Int) -> Int { record.values[at] }
fn category_at(record: Record, at: Int) -> Text { "{record.values[at]}" }

// Lists the fields' keys in any order that leaves those of the same name in theirs.
fn shuffled_keys(fields: [Field], seed: u64) -> List<Key<Record>> {
  var order = fields.map(field => field.name), rng = random.new(seed)
  rng.shuffle(edit order)

  var unlisted = List.filled_by(fields.size, at => at).group_by(at => fields[at].name)
  order.map(name => {
    at = unlisted[name].remove(0)
    if fields[at].is_ordered {
      ordered(names[name], number_at(_, at))
    } else {
      categorical(names[name], category_at(_, at))
    }
  })
}

// Each field has a different value, so the record only fits if every term gets its own key.
fn record_of(fields: [Field]) -> Record { Record { values: List.filled_by(fields.size, at => at) } }

fn description_of(fields: [Field]) -> Description {
  Description {
    terms: List.filled_by(fields.size, at => Term {
      key: names[fields[at].name],
      extent: if fields[at].is_ordered { :range(at, at) } else { :one_of(["{at}"]) },
    }),
  }
}

test "every term is checked with its own key, in any order" (fields: List<Field>, seed: u64) {
  keys = shuffled_keys(fields, seed)
  description = description_of(fields)
  expect fits(record_of(fields), keys, description)

  for at in 0..fields.size {
    var misfit = record_of(fields)
    misfit.values[at] = -1
    expect not fits(misfit, keys, description)
  }
}

fn each_list_of_fields(size: Size) -> List<Field> {
  List.filled_by(size, _ => Field { name: each(0, 1), is_ordered: each(true, false) })
}

test "there's an answer exactly when the names and kinds pair off" {
  described = each_list_of_fields(each(0..=3))
  given = each_list_of_fields(each(0..=3))
  keys = shuffled_keys(given, seed: 0)
  misfit = Record { values: [-1, -1, -1] }

  // The sort is stable, so it lines up the fields of each name.
  if given.sorted_by(field => field.name) == described.sorted_by(field => field.name) {
    expect fits(misfit, keys, description_of(described)) == described.is_empty()
  } else {
    expect does_panic(() => fits(misfit, keys, description_of(described)))
  }
}
