// Checks labelled lines on small examples, from outside the package.
import mondrian {
  Clash, Description, Group, Key, Label, Term, banded, categorical, fits, labelled_lines, nested,
  ordered, split,
}
import ./helpers { does_panic }

data Person { office: Text, country: Text = "", team: Text = "", age: Int = 0 }

fn office(person: Person) -> Text { person.office }
fn country(person: Person) -> Text { person.country }
fn team(person: Person) -> Text { person.team }
fn age(person: Person) -> Int { person.age }

fn by_office() -> Key<Person> { categorical("office", office) }
fn by_place() -> Key<Person> { nested("place", [country, office]) }

fn staff_in(offices: [Str]) -> List<Person> { offices.map(office => Person { office }) }

fn two_at_each(places: [(Str, Str)]) -> List<Person> {
  places.flat_map(((country, office)) => List.filled(2, Person { country, office }))
}

fn label(key: Str, category: Str, text: Str) -> Label { Label { key, category, text } }

fn label_in(country: Str, category: Str, text: Str) -> Label {
  Label { key: "place", parents: [country], category, text }
}

fn three_offices() -> List<Group> {
  split(staff_in(["LDS", "LDS", "LDS", "YRK", "YRK", "BTH"]), [by_office()], min_size: 3)
}

fn office_names() -> List<Label> {
  [label("office", "LDS", "Leeds"), label("office", "BTH", "Bath"), label("office", "YRK", "York")]
}

test "a category is printed by its label, or as it is if it has none" {
  groups = three_offices()
  expect labelled_lines(groups, office_names()) == ["office Leeds", "office Bath or York"]
  expect labelled_lines(groups, office_names()[..2]) == ["office Leeds", "office Bath or YRK"]
  expect labelled_lines(groups, []) == ["office LDS", "office BTH or YRK"]
  expect labelled_lines([], office_names()).is_empty()
}

test "descriptions keep their codes, and records fit by them" {
  groups = three_offices()
  _ = labelled_lines(groups, office_names())
  expect groups == three_offices() and "{groups[0].description}" == "office LDS"
  expect fits(Person { office: "LDS" }, [by_office()], groups[0].description)
  expect not fits(Person { office: "Leeds" }, [by_office()], groups[0].description)
}

test "labels are matched exactly, the later counts, and they decide the order" {
  groups = split(staff_in(["01", "02", "Hull"]), [by_office()], min_size: 3)
  labels = [
    label("office", "01", "Aberdeen"),
    label("office", "02", "Bath"),
    label("office", "01", "York"),
    label("office", "09", "Oslo"),
    label("office", "hull", "Kingston"),
    label("Office", "02", "Paris"),
  ]

  expect labelled_lines(groups, labels) == ["office Bath or Hull or York"]
}

test "labels are put in order before they're quoted" {
  groups = split(staff_in(["DN", "W", ""]), [categorical("shift", office)], min_size: 3)
  labels = [
    label("shift", "DN", "day or night"),
    label("shift", "W", "Sat, Sun"),
    label("shift", "", "Not given"),
  ]

  expect labelled_lines(groups, labels) == [`shift Not given or "Sat, Sun" or "day or night"`]
}

test "on a nested key, a label is for a category under the ones above it" {
  staff = two_at_each([("US", "CA"), ("US", "NY"), ("CA", "ON")])
  labels = [
    label("place", "US", "America"),
    label("place", "CA", "Canada"),
    label_in("US", "CA", "California"),
    label_in("US", "ON", "Oneida"),
  ]

  expect labelled_lines(split(staff, [by_place()], min_size: 2), labels)
    == ["place America > California", "place America > NY", "place Canada > ON"]
  expect labelled_lines(split(staff, [by_place()], min_size: 3), labels)
    == ["place America or Canada"]
}

test "any level can have labels, and each needs all of the categories above it" {
  staff = ["T", "U"].map(team => Person { country: "UK", office: "HQ", team })
  groups = split(staff, [nested("place", [country, office, team])], min_size: 2)
  labels = [
    label_in("UK", "HQ", "Head office"),
    Label { key: "place", parents: ["UK", "HQ"], category: "U", text: "Sales" },
    label_in("HQ", "T", "Audit"),
    label("place", "T", "Legal"),
  ]

  expect labelled_lines(groups, labels) == ["place UK > Head office > Sales or T"]
}

test "a label with > in it is only quoted on a nested key" {
  staff = List.filled(2, Person { country: "UK", office: "HQ", team: "T" })
  groups = split(staff, [by_place(), categorical("team", team)], min_size: 2)
  labels = [label_in("UK", "HQ", "North > East"), label("team", "T", "Sales > Retail")]
  expect labelled_lines(groups, labels) == [`place UK > "North > East", team Sales > Retail`]
}

test "other keys, ranges and bands are printed as they were" {
  staff = List.filled(2, Person { office: "31", team: "31", age: 31 })
  labels = [label("office", "31", "York"), label("age", "31", "Thirties")]
  others: List<Key<Person>> = [by_office(), categorical("team", team)]
  expect labelled_lines(split(staff, [ordered("age", age)] + others, min_size: 2), labels)
    == ["age 31, office York, team 31"]
  expect labelled_lines(split(staff, [banded("age", age, [30, 40])] + others, min_size: 2), labels)
    == ["age 30 to 39, office York, team 31"]
  expect labelled_lines(split(staff, [], min_size: 2), labels) == ["all records"]
}

test "a label's text isn't labelled in its turn, or matched as a parent" {
  groups = split(two_at_each([("A", "x"), ("B", "x")]), [by_place()], min_size: 2)
  labels = [label("place", "A", "B"), label("place", "B", "A"), label_in("A", "x", "y")]
  expect labelled_lines(groups, labels) == ["place B > y", "place A > x"]
}

test "a label applies to every key of its name, but one with parents only to a nested key" {
  keys = [by_place(), categorical("place", country), categorical("place", office)]
  groups = split(two_at_each([("UK", "HQ")]), keys, min_size: 2)
  expect labelled_lines(groups, [label("place", "UK", ""), label_in("UK", "HQ", "Leeds")])
    == [`place "" > Leeds, place "", place HQ`]
}

test "with no labels, even a description that was made by hand is printed as it is" {
  description = Description { terms: [Term { key: "office", extent: :one_of(["YRK", "BTH"]) }] }
  expect labelled_lines([Group { members: [], description, reasons: [] }], [])
    == ["office YRK or BTH"]
}

// Returns the descriptions of the two groups that clash.
fn clash_of(groups: [Group], labels: [Label]) -> (Text, Text)? {
  _ = labelled_lines(groups, labels) catch clash { return ("{clash.first}", "{clash.second}") }
  none
}

test "labels that would let a record fit two lines are refused" {
  groups = three_offices()
  clash = Clash { first: groups[0].description, second: groups[1].description }
  expect "{clash}"
    == "with these labels, a record could fit the lines of both "
      + "`office LDS` and `office BTH or YRK`"

  both_north = [label("office", "LDS", "North"), label("office", "YRK", "North")]
  expect clash_of(groups, both_north) == ("office LDS", "office BTH or YRK")
  expect clash_of(groups, [label("office", "LDS", "BTH")]) == ("office LDS", "office BTH or YRK")
}

test "lines and refusals follow the order in which the groups are given" {
  groups = split(staff_in(["A", "A", "B", "B", "C", "C", "D", "D"]), [by_office()], min_size: 2)
  expect labelled_lines(groups, []) == ["office A", "office C", "office B", "office D"]

  labels = [("A", "North"), ("C", "North"), ("B", "South"), ("D", "South")].map(
    ((code, text)) => label("office", code, text)
  )

  expect clash_of(groups, labels) == ("office A", "office C")
  expect clash_of(groups.reversed(), labels) == ("office D", "office B")
  expect labelled_lines(groups.reversed(), labels[..1])
    == ["office D", "office B", "office C", "office North"]
}

test "a label that's overridden, or that matches nothing, clashes with none" {
  labels = [label("office", "LDS", "York"), label("office", "HUL", "York")] + office_names()
  expect labelled_lines(three_offices(), labels) == ["office Leeds", "office Bath or York"]
}

test "a group that's given twice is only refused once a label changes some line" {
  groups = split(staff_in(["LDS", "LDS", "YRK", "YRK"]), [by_office()], min_size: 2)
  given = [groups[0], groups[1], groups[1]]
  idle = each(List<Label>(), [label("office", "HUL", "Hull")], [label("office", "LDS", "LDS")])
  expect labelled_lines(given, idle) == ["office LDS", "office YRK", "office YRK"]
  expect clash_of(given, [label("office", "LDS", "Leeds")]) == ("office YRK", "office YRK")
}

test "categories in one group may share a text" {
  labels = [label("office", "BTH", "Other"), label("office", "YRK", "Other")]
  expect labelled_lines(three_offices(), labels) == ["office LDS", "office Other or Other"]
}

test "groups may share a text just so long as another key tells them apart" {
  labels = [label("office", "LDS", "North"), label("office", "YRK", "North")]
  leeds = [20, 29].map(age => Person { office: "LDS", age })
  later = [30, 39].map(age => Person { office: "YRK", age })
  keys = [by_office(), ordered("age", age)]
  expect labelled_lines(split(leeds + later, keys, min_size: 2), labels)
    == ["office North, age 20 to 29", "office North, age 30 to 39"]

  touching = [29, 39].map(age => Person { office: "YRK", age })
  expect clash_of(split(leeds + touching, keys, min_size: 2), labels)
    == ("office LDS, age 20 to 29", "office YRK, age 29 to 39")
  expect clash_of(split(leeds + later, [by_office(), banded("age", age, [35])], 2), labels)
    == ("office LDS, age under 35", "office YRK, age any")
}

test "branches may share a text if another level tells them apart" {
  groups = split(two_at_each([("CA", "Y1"), ("UK", "Y2")]), [by_place()], min_size: 2)
  yorks = [label_in("CA", "Y1", "York"), label_in("UK", "Y2", "York")]
  one_country = [label("place", "CA", "UK")]
  expect labelled_lines(groups, yorks) == ["place CA > York", "place UK > York"]
  expect labelled_lines(groups, one_country) == ["place UK > Y1", "place UK > Y2"]
  expect clash_of(groups, yorks[..] + one_country) == ("place CA > Y1", "place UK > Y2")
}

test "a line that stops at a country clashes with one for an office there" {
  staff = two_at_each([("GB", "York"), ("GB", "York"), ("FR", "Lyon"), ("UK", "Bath")])
  expect clash_of(split(staff, [by_place()], min_size: 4), [label("place", "GB", "UK")])
    == ("place GB > York", "place FR or UK")
}

test "groups with different numbers of terms can't be from one split" {
  groups = three_offices() + split(staff_in(["LDS"]), [], min_size: 1)
  expect does_panic(() => clash_of(groups, []))
}
