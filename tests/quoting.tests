// Checks which categories and labels are quoted in a report's rows, from outside the package.
import mondrian { Group, Label, categorical, fits, labelled_lines, nested, ordered, split }
import ./helpers { described }

fn itself(category: Text) -> Text { category }

// Each record is just its category.
fn groups_by(key: Str, categories: List<Text>, min_size: Int) -> List<Group> {
  split(categories, [categorical(key, itself)], min_size)
}

test "any kind of blank sets off the word or, in a category or a label" {
  blanks = [" ", "\u{a0}", "\u{2009}", "\u{202f}", "\u{3000}"]
  pasted = "day{each(blanks)}or{each(blanks)}night"
  expected = ["shift \"{pasted}\"", "shift day or night"]
  expect described(groups_by("shift", ["day", "night", pasted, pasted], min_size: 2)) == expected

  coded = groups_by("shift", ["day", "night", "DN", "DN"], min_size: 2)
  expect labelled_lines(coded, [Label { key: "shift", category: "DN", text: pasted }]) == expected
}

test "the word or is quoted at either end of a category" {
  shift = each("or\u{a0}night", "day\u{a0}or")
  expect described(groups_by("shift", [shift], min_size: 1)) == ["shift \"{shift}\""]
}

test "or is only quoted in lower case, with a blank or an end on each side" {
  shift = each("night\u{a0}shift", "floor\u{a0}order", "DAY OR NIGHT", "day (or night)")
  expect described(groups_by("shift", [shift], min_size: 1)) == ["shift {shift}"]
}

fn gain(number: Int) -> Int { number }

test "a key's name is never quoted" {
  expect described(split([-20, -5, -1, 3], [ordered("gain, or loss", gain)], min_size: 2))
    == ["gain, or loss -20 to -5", "gain, or loss -1 to 3"]
}

data Place { country: Text, office: Text }

fn country(place: Place) -> Text { place.country }
fn office(place: Place) -> Text { place.office }

fn group_at(take place: Place) -> List<Group> {
  split([place], [nested("place", [country, office])], min_size: 1)
}

test "the word or is quoted at every level of a nested key" {
  expect described(group_at(Place { country: "UK\u{a0}or\u{a0}IE", office: "HQ\u{2009}or" }))
    == ["place \"UK\u{a0}or\u{a0}IE\" > \"HQ\u{2009}or\""]
}

test "an invisible character is shown, and still makes a different category" {
  (office, row) = each(
    ("York\u{200b}", `office "York\u200b"`),
    ("\u{feff}York", `office "\ufeffYork"`),
    ("\u{200b}", `office "\u200b"`),
  )

  groups = groups_by("office", ["York", "York", office, office], min_size: 2)
  expect described(groups) == ["office York", row]

  keys = [categorical("office", itself)]
  expect groups.map(group => fits("York", keys, group.description)) == [true, false]
}

test "an invisible character is shown in a label, and at every level of a nested key" {
  britain = Label { key: "place", category: "UK", text: "Britain\u{2060}" }
  expect labelled_lines(group_at(Place { country: "UK", office: "HQ" }), [britain])
    == [`place "Britain\u2060" > HQ`]
  expect described(group_at(Place { country: "U\u{feff}K", office: "HQ\u{200b}" }))
    == [`place "U\ufeffK" > "HQ\u200b"`]
}

test "other texts that look alike are printed as they are" {
  office = each("a\u{200c}b", "Z\u{fc}rich", "Zu\u{308}rich")
  expect described(groups_by("office", [office], min_size: 1)) == ["office {office}"]
}
