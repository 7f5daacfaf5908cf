// Splits large surveys of several awkward shapes, and checks the groups' members.
import mondrian { Variety }
import random
import ./checks { check_groups }

data Person { age: Int, pay: Int, job: Int, answer: Int }

fn age(person: Person) -> Int { person.age }
fn pay(person: Person) -> Int { person.pay }
fn job(person: Person) -> Text { "job {person.job}" }
fn answer(person: Person) -> Text { "{person.answer}" }

const headcount = 200_000

fn check(shape: Str, min_size: Int, min_variety: Int, person_at: fn(Int) -> Person) {
  staff = List.filled_by(headcount, at => person_at(at))
  keys = [
    mondrian.ordered("age", age),
    mondrian.ordered("pay", pay),
    mondrian.categorical("job", job),
  ]

  variety = Variety { at_least: min_variety, answer }
  start = Clock.monotonic()
  groups = mondrian.split(staff, keys, min_size, variety)
  elapsed = Clock.monotonic() - start

  check_groups(groups, staff, keys, min_size, variety)
  unsure = groups.count(group => group.reasons.any(reason => reason.obstacle is :gave_up))
  Console.print("{shape}: {groups.size} groups, {unsure} gave up, {elapsed.ms()} ms")
}

fn main() {
  var rng = random.new(1)
  check("ordinary", 5, 2, _ => Person {
    age: 18 + rng.below(50),
    pay: rng.below(100_000),
    job: rng.below(40),
    answer: rng.below(5),
  })

  check("a job each", 5, 2, at => Person { age: 30, pay: 0, job: at, answer: rng.below(2) })

  check("a rare answer", 50, 2, _ => Person {
    age: 18 + rng.below(50),
    pay: rng.below(100_000),
    job: rng.below(5000),
    answer: Int(rng.below(10_000) == 0),
  })

  check("much variety", 20, 20, _ => Person {
    age: 18 + rng.below(50),
    pay: rng.below(100_000),
    job: rng.below(5000),
    answer: rng.below(30),
  })

  check("large groups", headcount / 10, 1000, at => Person {
    age: 30,
    pay: 0,
    job: at / 3,
    answer: at,
  })
}
