import json
import unicode

test "a range has both of its ends and nothing beyond them" {
  twenties = Extent.range(20, 29)
  expect covers(twenties, :number(each(20, 25, 29)))
  expect not covers(twenties, :number(each(19, 30)))
  expect not covers(twenties, :category("25"))
}

test "bands have both of their ends, and everything beyond one that's open" {
  expect covers(:bands(30, 49), :number(each(30, 40, 49)))
  expect not covers(:bands(30, 49), :number(each(29, 50)))
  expect covers(:bands(none, 39), :number(each(Int.min_value(), 39)))
  expect not covers(:bands(none, 39), :number(40))
  expect covers(:bands(40, none), :number(each(40, Int.max_value())))
  expect not covers(:bands(40, none), :number(39))
  expect covers(:bands(none, none), :number(0))
  expect not covers(:bands(none, none), :category("0"))
}

test "bands are printed as a report would have them" {
  expect "{Extent.bands(30, 49)}" == "30 to 49"
  expect "{Extent.bands(none, 39)}" == "under 40"
  expect "{Extent.bands(40, none)}" == "40 and over"
  expect "{Extent.bands(none, none)}" == "any"
  expect "{Extent.bands(31, 31)}" == "31"
  expect "{Extent.bands(none, Int.max_value())}" == "under 9223372036854775808"
}

test "a category has to be spelled exactly" {
  north = Extent.one_of(["Leeds", "York"])
  expect covers(north, :category("York"))
  expect not covers(north, :category(each("york", "Bath", "")))
  expect not covers(north, :number(0))
}

fn branch(parents: List<Text>, categories: List<Text>, level_count: Size = 3) -> Extent {
  :branch(Branch { parents, categories, level_count })
}

test "a path is on a branch if it has its parents and one of its categories, whatever follows" {
  north = branch(["UK"], ["Leeds", "York"])
  expect covers(north, :path(["UK", each("Leeds", "York"), each("", "Sales")]))
  expect not covers(north, :path(["Canada", "York", "Sales"]))
  expect not covers(north, :path(["UK", "Bath", "York"]))
  expect not covers(north, :path(["UK", "York"]))
  expect not covers(north, :category("York"))
}

test "a branch is printed level by level, and only there is > put in quotes" {
  expect "{branch([], ["France", "UK"])}" == "France or UK"
  expect "{branch(["UK"], ["Bath", "York"])}" == "UK > Bath or York"
  expect "{branch(["A > B", ""], [">", "C"])}" == `"A > B" > "" > ">" or C`
  expect "{Extent.one_of(["A > B"])}" == "A > B"
}

test "a description reads as a line of text" {
  description = Description {
    terms: [
      Term { key: "age", extent: :range(20, 29) },
      Term { key: "tenure", extent: :range(3, 3) },
      Term { key: "office", extent: :one_of(["Leeds", "York"]) },
    ],
  }

  expect "{description}" == "age 20 to 29, tenure 3, office Leeds or York"
  expect "{Description { terms: [] }}" == "all records"
}

test "only a category that could be misread is put in quotes" {
  expect "{Extent.one_of(["", "Côte d'Or", "New York", "Portland, OR", "York "])}"
    == `"" or Côte d'Or or New York or "Portland, OR" or "York "`
  expect "{Extent.one_of(["a\nb\u{80}\u{2028}\u{202e}"])}" == `"a\nb\u0080\u2028\u202e"`
}

test "the word or is found just where it's one of the words between blanks" {
  pieces = ["", "or", "o", "r", " ", "\u{a0}", "\u{3000}", "\u{200b}", "é", "\u{1f600}"]
  category = "{each(pieces)}{each(pieces)}{each(pieces)}{each(pieces)}"
  expect has_word_or(category) == unicode.words(category).has("or")
}

const invisibles: List<Text> = ["\u{200b}", "\u{2060}", "\u{feff}"]

// What's on the page, once the characters that leave no mark are taken out.
fn visible(printed: Str) -> Text {
  printed.chars.map(char => "{char}").filter(char => not invisibles.has(char)).join("")
}

// A person can't tell one kind of blank from another.
fn as_seen(text: Str) -> Text {
  text.chars.map(char => if char.is_space() { " " } else { "{char}" }).join("")
}

// Takes a category off the front of a line as a person would. It's either in quotes, or runs to the
// next separator. Without quotes, nobody can see blanks at its ends, or that it's empty.
fn read_category(edit line: Text, separators: [Str] = [" or ", ", "]) -> Text? {
  if line.starts_with(`"`) {
    for end in 2..=line.size {
      category = json.unquote(line.first_bytes(end)) else continue
      line = "{line[end..]}"
      return category
    }

    return none
  }

  seen = as_seen(line)
  length = try separators.map(separator => seen.cut_text(separator).0.char_count()).min()
  end = line.char_list()[..length].sum(char => char.utf8_size())
  category = "{unicode.trim(line[..end])}"
  line = "{line[end..]}"
  if category.is_empty() { none } else { category }
}

// Reads the categories of each term, where every key is named "in".
fn read_back(printed: Str) -> List<List<Text>>? {
  var terms = List<List<Text>>(), line = ", {visible(printed)}"
  while not line.is_empty() {
    if line.starts_with(", in ") { terms.push([]) }
    line = "{try (line.strip_prefix(", in ") else line.strip_prefix(" or "))}"
    terms[terms.size - 1].push(try read_category(edit line))
  }

  terms
}

fn check_printing(terms: List<List<Text>>) {
  description = Description {
    terms: terms.map(names => Term { key: "in", extent: :one_of(names) }),
  }

  printed = "{description}"
  expect read_back(printed) == terms
  expect not printed.chars.any(char => char.is_unsafe_to_print())
}

// So two descriptions that differ are never printed alike.
test "a description is printed on one line, from which its categories can be read back" (
  first: Text,
  second: Text,
  third: Text,
) {
  check_printing([[first, second], [third]])
}

test "categories can be read back even if they're made of the words that join them" {
  pieces = ["", "a", " ", "or", " or ", ",", ", in ", `"`, `\`, "\n", "\u{a0}"]
  odd = "{each(pieces)}{each(pieces)}{each(pieces)}"
  check_printing([[odd, "b", odd], [odd]])
}

// Reads a branch's categories, level by level.
fn read_levels(printed: Str) -> List<List<Text>>? {
  var levels = List<List<Text>>(), line = " > {visible(printed)}"
  while not line.is_empty() {
    if line.starts_with(" > ") { levels.push([]) }
    line = "{try (line.strip_prefix(" > ") else line.strip_prefix(" or "))}"
    levels[levels.size - 1].push(try read_category(edit line, [" or ", ", ", " > "]))
  }

  levels
}

fn check_branch(parents: List<Text>, categories: List<Text>) {
  expect read_levels("{branch(parents, categories)}")
    == parents.map(parent => List.filled(1, parent)) + [categories]
}

test "a branch can be read back from its text" (parents: List<Text>, first: Text, second: Text) {
  check_branch(parents, [first, second])
}

test "a branch can be read back even if it's made of the words that join it" {
  pieces = ["", "a", " ", "or", " or ", ">", " > ", ", ", `"`, "\u{a0}"]
  odd = "{each(pieces)}{each(pieces)}{each(pieces)}"
  check_branch([odd, odd], [odd, "b", odd])
}

test "an invisible character can be read back, wherever it is and whatever is around it" (
  before: Text,
  after: Text,
) {
  hidden = "{before}{each(invisibles)}{after}"
  check_printing([[hidden, "{before}{after}"], [hidden]])
  check_branch([hidden], ["{before}{after}", hidden])
}
