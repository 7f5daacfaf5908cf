// Labels about 200,000 groups, which should take seconds even if categories share their labels.
import mondrian { Label }
import random
import ./timing { timed_labelling }

data Person { age: Int, pay: Int, office: Int, team: Int }

fn age(person: Person) -> Int { person.age }
fn pay(person: Person) -> Int { person.pay }
fn country(person: Person) -> Text { "C{person.office % 20}" }
fn office(person: Person) -> Text { "O{person.office}" }

// Each office has its own codes for its teams.
fn team(person: Person) -> Text { "T{person.office}-{person.team}" }

const headcount = 200_000
const office_count = 200
const team_count = 10

// This is several times what labelling needs, and far less than comparing every pair would take.
const most_time = 30s

fn labels_of(office_name: fn(Int) -> Text) -> List<Label> {
  var labels = List<Label>()
  for number in 0..office_count {
    for team_number in 0..team_count {
      person = Person { age: 0, pay: 0, office: number, team: team_number }
      labels.push(Label { key: "team", category: team(person), text: "Team {team_number}" })
      labels.push(Label {
        key: "place",
        parents: [country(person)],
        category: office(person),
        text: office_name(number),
      })
    }
  }

  labels
}

fn main() {
  var rng = random.new(1)
  staff = List.filled_by(headcount, _ => Person {
    age: 18 + rng.below(50),
    pay: rng.below(100_000),
    office: rng.below(office_count),
    team: rng.below(team_count),
  })

  keys = [
    mondrian.nested("place", [country, office]),
    mondrian.categorical("team", team),
    mondrian.banded("age", age, [30, 40, 50, 60]),
    mondrian.ordered("pay", pay),
  ]

  // Each group then has one office and one team, so teams' names can't clash.
  groups = mondrian.split(staff, keys, min_size: 1)
  descriptions = groups.map(group => "{group.description}")
  if timed_labelling("no labels", groups, [], most_time) != :lines(descriptions) {
    panic("a line isn't its group's description")
  }

  labels = labels_of(number => "Office {number}")
  :lines(lines) = timed_labelling("teams share names", groups, labels, most_time)
    else panic("their offices tell those teams apart")
  if Set.of(lines).size != groups.size { panic("two lines are alike") }

  if timed_labelling("offices share one", groups, labels_of(_ => "Office"), most_time)
      is :lines(_) {
    panic("a clash was missed")
  }
}
