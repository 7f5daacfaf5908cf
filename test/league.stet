// Labels the groups of a million people in other orders than the split's, as for a league table.
import mondrian { Label }
import random
import ./timing { timed_labelling }

data Person { age: Int, pay: Int, office: Int, hours: Int }

fn age(person: Person) -> Int { person.age }
fn pay(person: Person) -> Int { person.pay }
fn office(person: Person) -> Text { "O{person.office}" }

const office_count = 40

// This is several times what labelling needs.
const most_time = 10s

fn main() {
  var rng = random.new(1)
  staff = List.filled_by(1_000_000, _ => Person {
    age: 18 + rng.below(50),
    pay: rng.below(100_000),
    office: rng.below(office_count),
    hours: rng.below(2000),
  })

  keys = [
    mondrian.ordered("age", age),
    mondrian.ordered("pay", pay),
    mondrian.categorical("office", office),
  ]

  groups = mondrian.split(staff, keys, min_size: 5)
  labels = List.filled_by(office_count, number => Label {
    key: "office",
    category: "O{number}",
    text: "Office {number}",
  })

  :lines(unsorted) = timed_labelling("unsorted", groups, labels, most_time)
    else panic("no two offices share a label")

  mean_hours = groups.map(group => {
    F64(group.members.sum(member => staff[member].hours)) / F64(group.members.size)
  })

  positions = List.filled_by(groups.size, at => at)
  var shuffled = copy positions
  rng.shuffle(edit shuffled)

  for (title, order) in [
    ("by mean hours", positions.sorted_by(at => mean_hours[at])),
    ("by first member", positions.sorted_by(at => groups[at].members[0])),
    ("shuffled", shuffled),
  ] {
    labelling = timed_labelling(title, order.map(at => groups[at]), labels, most_time)
    if labelling != :lines(order.map(at => unsorted[at])) { panic("a group's line changed") }
  }
}
