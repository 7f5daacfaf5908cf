// Checks the examples behind README.md's warnings, from outside the package.
import mondrian { Group, Key, Variety, categorical, split }
import ./helpers { described, summaries }

data Person { office: Text, answer: Text = "" }

fn office(person: Person) -> Text { person.office }
fn answer(person: Person) -> Text { person.answer }

fn by_office() -> List<Key<Person>> { [categorical("office", office)] }

fn people(count: Size, office: Str, answer: Str = "") -> List<Person> {
  List.filled(count, Person { office, answer })
}

test "the minimum counts records, so a file that's loaded twice can show three people" {
  staff = people(3, "Bath") + people(5, "York")
  expect described(split(staff, by_office(), min_size: 5)) == ["office Bath or York"]
  expect summaries(split(staff + staff, by_office(), min_size: 5))
    == ["office York (10, one_value)", "office Bath (6, one_value)"]
}

// Returns the groups' descriptions, or else the refusal.
fn outcome_of_three_yes_and(fourth: Str) -> List<Text> {
  staff = people(3, "York", "yes") + people(1, "York", fourth)
  variety = Variety { at_least: 2, answer }
  described(split(staff, by_office(), min_size: 4, variety)) catch refusal { ["{refusal}"] }
}

test "a skipped question or another spelling counts towards variety" {
  expect outcome_of_three_yes_and(each("", "Yes", "yes ")) == ["office York"]
  expect outcome_of_three_yes_and("yes")
    == ["too few different answers: a group needs 2, and the whole set has 1"]
}

fn sizes_and_reasons(groups: [Group]) -> List<(Size, Text)> {
  groups.map(group => (group.members.size, group.reasons[0].obstacle.name))
}

test "the search can give up on an easy division, which a higher limit finds" {
  staff = List.filled_by(24_000, at => Person { office: "P{at / 2}", answer: "yes" })
    + people(3, "A", "no")
    + people(3, "B", "unsure")
    + people(1, "z", "no")
    + people(1, "z", "unsure")

  variety = Variety { at_least: 3, answer }
  expect sizes_and_reasons(split(staff, by_office(), min_size: 5, variety)) == [(24_008, "gave_up")]
  expect sizes_and_reasons(split(staff, by_office(), 5, variety, search_limit: 1_000_000))
    == [(12_004, "too_alike"), (12_004, "too_alike")]
}
