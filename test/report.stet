// Splits a million records on two banded keys and a nested one, which should take seconds.
import mondrian { Variety }
import random
import ./checks { check_groups }
import ./usage { cpu_time }

data Person { age: Int, pay: Int, office: Int, answer: Int }

fn age(person: Person) -> Int { person.age }
fn pay(person: Person) -> Int { person.pay }
fn country(person: Person) -> Text { "country {person.office % 20}" }
fn office(person: Person) -> Text { "office {person.office / 20}" }
fn answer(person: Person) -> Text { "{person.answer}" }

const headcount = 1_000_000

// This is several times what a split needs.
const most_time = 30s

fn check(office_count: Int, pay_band_count: Int) {
  var rng = random.new(1)
  staff = List.filled_by(headcount, _ => Person {
    age: 18 + rng.below(50),
    pay: rng.below(100_000),
    office: rng.below(office_count),
    answer: rng.below(5),
  })

  keys = [
    mondrian.banded("age", age, [30, 40, 50, 60]),
    mondrian.banded(
      "pay",
      pay,
      List.filled_by(pay_band_count, at => at * 100_000 / pay_band_count),
    ),
    mondrian.nested("place", [country, office]),
  ]

  variety = Variety { at_least: 2, answer }
  start = cpu_time()
  groups = mondrian.split(staff, keys, min_size: 5, variety)
  time = cpu_time() - start
  Console.print("{office_count} offices, {pay_band_count} pay bands: {groups.size} groups, {time}")
  if time > most_time { panic("that split took too long") }

  check_groups(groups, staff, keys, min_size: 5, variety)
}

fn main() {
  check(office_count: 200, pay_band_count: 10)
  check(office_count: 5000, pay_band_count: 10_000)
}
