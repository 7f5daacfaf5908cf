// Checks labelled lines on generated surveys and labels, against a plain model that searches the
// labels one by one, and tries every record on every line.
import mondrian { Branch, Clash, Description, Extent, Group, Key, Label, Term, fits }
import random { Rng }

// Codes and labels have the same few texts, so that they often collide. One has to be quoted.
const texts: List<Text> = ["A", "B", "a", "a, b"]
const age_count = 4

data Person { age: Int, team: Text, country: Text, office: Text }

fn age(person: Person) -> Int { person.age }
fn team(person: Person) -> Text { person.team }
fn country(person: Person) -> Text { person.country }
fn office(person: Person) -> Text { person.office }

fn everybody() -> List<Person> {
  var people = List<Person>()
  for age in 0..age_count {
    for team in texts {
      for country in texts {
        for office in texts { people.push(Person { age, team, country, office }) }
      }
    }
  }

  people
}

type Headcount = Int where 3 <= it <= 30
type MinSize = Int where 1 <= it <= 3
type LabelCount = Int where 0 <= it <= 8

data Report { keys: List<Key<Person>>, groups: List<Group>, labels: List<Label> }

fn any_text(edit rng: Rng) -> Text { texts[rng.below(texts.size)] }

fn any_label(edit rng: Rng) -> Label {
  Label {
    key: ["place", "place", "team", "age"][rng.below(4)],
    parents: if rng.below(2) == 0 { [] } else { [any_text(edit rng)] },
    category: any_text(edit rng),
    text: any_text(edit rng),
  }
}

fn report_of(seed: u64, headcount: Headcount, min_size: MinSize, label_count: Int) -> Report {
  var rng = random.new(seed)
  var keys: List<Key<Person>> = [
    mondrian.ordered("age", age),
    mondrian.categorical("team", team),
    mondrian.nested("place", [country, office]),
  ]

  if rng.below(2) == 0 { keys[0] = mondrian.banded("age", age, [1, 3]) }
  rng.shuffle(edit keys)
  keys.truncate(1 + rng.below(3))

  people = everybody()
  staff = List.filled_by(headcount, _ => people[rng.below(people.size)])
  labels = List.filled_by(label_count, _ => any_label(edit rng))
  Report { keys, groups: mondrian.split(staff, keys, min_size), labels }
}

fn Report.text_of(self, key: Text, path: [Text]) -> Text {
  for label in reverse @labels {
    if label.key == key and label.parents + [label.category] == path { return label.text }
  }

  path[path.size - 1]
}

// The nested key has two levels, so a parent is always a country.
fn Report.plain_extent(self, term: Term) -> Extent {
  match term.extent {
    :one_of(codes) => :one_of(codes.map(code => @text_of(term.key, [code])).sorted())
    :branch(branch) => :branch(Branch {
      ..branch,
      parents: branch.parents.map(parent => @text_of(term.key, [parent])),
      categories: branch.categories
        .map(code => @text_of(term.key, branch.parents + [code]))
        .sorted(),
    })
    else => term.extent
  }
}

fn Report.plain_lines(self) -> List<Description> {
  @groups.map(group => Description {
    terms: group.description.terms.map(term => Term { ..term, extent: @plain_extent(term) }),
  })
}

fn Report.plain_clash(self) -> Clash? {
  lines = @plain_lines()
  people = everybody()
  for first, line in lines {
    on_line = people.filter(person => fits(person, @keys, line))
    for second in first + 1..lines.size {
      if on_line.any(person => fits(person, @keys, lines[second])) {
        return Clash { first: @groups[first].description, second: @groups[second].description }
      }
    }
  }

  none
}

// Returns whether the labels were refused.
fn Report.check(self) -> Bool {
  lines = mondrian.labelled_lines(@groups, @labels) catch clash {
    expect @plain_clash() == clash
    return true
  }

  expect @plain_clash() is none
  expect lines == @plain_lines().map(line => "{line}")
  false
}

test "the lines are the plain model's, and are refused just if somebody could fit two" (
  seed: u64,
  headcount: Headcount,
  min_size: MinSize,
  label_count: LabelCount,
) {
  _ = report_of(seed, headcount, min_size, label_count).check()
}

test "generated labels are often refused, and often accepted" {
  reports = List.filled_by(200, seed => report_of(u64(seed), 20, 2, label_count: 6))
  expect 40 <= reports.count(report => report.check()) <= 160
}

test "with no labels, each line is the printed description" (
  seed: u64,
  headcount: Headcount,
  min_size: MinSize,
) {
  groups = report_of(seed, headcount, min_size, label_count: 0).groups
  expect mondrian.labelled_lines(groups, []) == groups.map(group => "{group.description}")
}
