// Splits a million records on two banded keys and a nested one, which should take seconds.
import mondrian { Variety }
import random
import unix { Process }

data Person { age: Int, pay: Int, office: Int, answer: Int }

fn age(person: Person) -> Int { person.age }
fn pay(person: Person) -> Int { person.pay }
fn country(person: Person) -> Text { "country {person.office % 20}" }
fn office(person: Person) -> Text { "office {person.office / 20}" }
fn answer(person: Person) -> Text { "{person.answer}" }

const headcount = 1_000_000

// This is several times what a split needs. CPU time doesn't count a busy machine's waits.
const most_time = 30s

fn cpu_time() -> Duration {
  :ok(user, system, _) = Process.resource_usage() else panic("can't measure this process")
  Duration.from_ms((user + system) / 1000)
}

fn check(office_count: Int, pay_band_count: Int) {
  var rng = random.new(1)
  staff = List.filled_by(headcount, _ => Person {
    age: 18 + rng.below(50),
    pay: rng.below(100_000),
    office: rng.below(office_count),
    answer: rng.below(5),
  })

  keys = [
    mondrian.banded("age", age, [30, 40, 50, 60]),
    mondrian.banded(
      "pay",
      pay,
      List.filled_by(pay_band_count, at => at * 100_000 / pay_band_count),
    ),
    mondrian.nested("place", [country, office]),
  ]

  start = cpu_time()
  groups = mondrian.split(staff, keys, min_size: 5, variety: Variety { at_least: 2, answer })
  time = cpu_time() - start
  Console.print("{office_count} offices, {pay_band_count} pay bands: {groups.size} groups, {time}")
  if time > most_time { panic("that split took too long") }

  var times_seen = List.filled(staff.size, 0)
  for group in groups {
    variety = Set.of(group.members.map(member => staff[member].answer)).size
    if group.members.size < 5 or variety < 2 { panic("a group falls short") }
    for member in group.members {
      if not mondrian.fits(staff[member], keys, group.description) { panic("a misfit") }
      times_seen[member] += 1
    }
  }

  if times_seen.any(times => times != 1) { panic("a record isn't in exactly one group") }
}

fn main() {
  check(office_count: 200, pay_band_count: 10)
  check(office_count: 5000, pay_band_count: 10_000)
}
