// Checks that `find_fits` answers just as `fits` does, from outside the package.
import mondrian {
  Branch, Description, Extent, Key, Term, banded, categorical, find_fits, fits, nested, ordered,
}
import random { Rng }
import ./helpers { does_panic }

data Person { office: Text, country: Text = "", age: Int = 0, pay: Int = 0 }

fn office(person: Person) -> Text { person.office }
fn country(person: Person) -> Text { person.country }
fn age(person: Person) -> Int { person.age }
fn pay(person: Person) -> Int { person.pay }

fn by_office() -> List<Key<Person>> { [categorical("office", office)] }
fn staff_in(offices: [Str]) -> List<Person> { offices.map(office => Person { office }) }

fn in_one_of(take offices: List<Text>) -> Description {
  Description { terms: [Term { key: "office", extent: :one_of(offices) }] }
}

test "a description that was made by hand needn't list its categories in order" {
  description = in_one_of(["York", "Bath", "Leeds"])
  staff = staff_in(["York", "Bath", "Leeds", "Hull"])
  expect staff.map(person => fits(person, by_office(), description)) == [true, true, true, false]
  expect find_fits(staff, by_office(), [description]) == [[0], [0], [0], []]
}

test "a record is given every description that it fits, in order" {
  descriptions = [in_one_of(["York", "York"]), in_one_of([]), in_one_of(["Bath", "York"])]
  expect find_fits(staff_in(["Bath", "York"]), by_office(), descriptions) == [[2], [0, 2]]
  expect find_fits(staff_in(["Bath"]), by_office(), []) == [[]]
  expect find_fits(staff_in([]), by_office(), descriptions).is_empty()
}

test "the wrong keys for any one description panic, whatever the records are" {
  right = in_one_of(["York"])
  wrong = Description {
    terms: each(
      [Term { key: "Office", extent: :one_of(["York"]) }],
      [Term { key: "office", extent: :range(1, 2) }],
      right.terms + right.terms,
      List<Term>(),
    ),
  }

  staff = staff_in(["York"]).repeat(each(0, 1))
  expect does_panic(() => find_fits(staff, by_office(), [right, wrong]))
}

fn pay_unless_99(person: Person) -> Int {
  if person.age == 99 { panic("this person's pay isn't known") }
  person.pay
}

test "every key is read, even one that fits wouldn't get to" {
  keys = [ordered("age", age), ordered("pay", pay_unless_99)]
  description = Description {
    terms: [Term { key: "age", extent: :range(24, 30) }, Term { key: "pay", extent: :range(5, 5) }],
  }

  elder = Person { office: "York", age: 99 }
  expect "{description}" == "age 24 to 30, pay 5"
  expect not fits(elder, keys, description)
  expect does_panic(() => find_fits([elder], keys, [description]))
}

const numbers: List<Int> = [Int.min_value(), -1, 0, 1, 2, 3, Int.max_value()]

fn any_number(edit rng: Rng) -> Int { numbers[rng.below(numbers.size)] }
fn any_text(edit rng: Rng) -> Text { ["", "A", "B", "a"][rng.below(4)] }

fn any_texts(most: Int, edit rng: Rng) -> List<Text> {
  List.filled_by(rng.below(most + 1), _ => any_text(edit rng))
}

fn any_end(edit rng: Rng) -> Int? {
  if rng.below(3) == 0 { none } else { any_number(edit rng) }
}

// Ranges may be backward, lists may be empty or have repeats, and a branch may be too deep.
fn any_term(key: Str, edit rng: Rng) -> Term {
  extent: Extent = match key {
    "office" => :one_of(any_texts(3, edit rng))
    "place" => :branch(Branch {
      parents: any_texts(2, edit rng),
      categories: any_texts(3, edit rng),
      level_count: 2,
    })
    _ if rng.below(2) == 0 => :range(any_number(edit rng), any_number(edit rng))
    else => :bands(any_end(edit rng), any_end(edit rng))
  }

  Term { key, extent }
}

type Count = Int where 0 <= it <= 40
type KeyCount = Int where 0 <= it <= 4

// Returns how many pairs of a record and a description fit.
fn compare_with_fits(seed: u64, key_count: KeyCount, description_count: Count) -> Int {
  var rng = random.new(seed)
  var keys: List<Key<Person>> = [
    ordered("n", age),
    banded("n", pay, [1]),
    categorical("office", office),
    nested("place", [country, office]),
  ]

  rng.shuffle(edit keys)
  keys.truncate(key_count)

  descriptions = List.filled_by(description_count, _ => {
    var terms = keys.map(key => any_term(key.name, edit rng))
    rng.shuffle(edit terms)
    Description { terms }
  })

  staff = List.filled_by(30, _ => Person {
    office: any_text(edit rng),
    country: any_text(edit rng),
    age: any_number(edit rng),
    pay: any_number(edit rng),
  })

  all = List.filled_by(descriptions.size, at => Size(at))
  found = find_fits(staff, keys, descriptions)
  expect found == staff.map(person => all.filter(at => fits(person, keys, descriptions[at])))
  found.sum(fitted => fitted.size)
}

test "the answers are those of fits, for any descriptions with their terms in any order" (
  seed: u64,
  key_count: KeyCount,
  description_count: Count,
) {
  _ = compare_with_fits(seed, key_count, description_count)
}

test "generated records often fit, even on every key" {
  expect List.filled_by(50, seed => compare_with_fits(u64(seed), 4, 40)).sum() >= 100
}
