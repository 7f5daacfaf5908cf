// What can be said about a group without naming its members, what's within it, and how it's
// printed.
import json
import unicode

// One record's value for one key. A path has a category for each level, broadest first.
pub type Value = number(Int) | category(Text) | path(List<Text>)

// The values that a group has for one key. A range includes both of its ends. `bands` is a range of
// whole bands, with none for an end that's open. `split` lists categories in ascending order, but
// nothing may rely on that, since an extent that was made by hand can have them in any.
pub type Extent = range(Int, Int) | one_of(List<Text>) | bands(Int?, Int?) | branch(Branch)

// A group's values for a nested key that has `level_count` levels. Its members all have `parents`
// at the broadest levels, and one of `categories` at the next. It says nothing of deeper ones.
pub data Branch { parents: List<Text>, categories: List<Text>, level_count: Size }

pub fn covers(extent: Extent, value: Value) -> Bool {
  match extent {
    :range(low, high) => value is :number(number) and low <= number <= high
    :one_of(categories) => value is :category(category) and categories.has(category)
    :bands(low, high) =>
      value is :number(number) and (low else number) <= number <= (high else number)
    :branch(branch) => value is :path(path) and branch.has(path)
  }
}

fn Branch.has(self, path: [Text]) -> Bool {
  path.size == @level_count
    and path.starts_with(@parents)
    and path.get(@parents.size) is some(category)
    and @categories.has(category)
}

// An extent puts no limit on what it doesn't speak of, so categories have the widest range.
pub fn low_of(extent: Extent) -> Int {
  if extent is :range(low, _) | :bands(some(low), _) { low } else { Int.min_value() }
}

pub fn high_of(extent: Extent) -> Int {
  if extent is :range(_, high) | :bands(_, some(high)) { high } else { Int.max_value() }
}

// The number of levels at which an extent names categories.
pub fn depth_of(extent: Extent) -> Size {
  match extent {
    :range(_, _) | :bands(_, _) => 0
    :one_of(_) => 1
    :branch(branch) => branch.parents.size + 1
  }
}

pub fn categories_at(level: Size, extent: Extent) -> [Text] {
  match extent {
    :range(_, _) | :bands(_, _) => []
    :one_of(categories) => categories
    :branch(branch) if level < branch.parents.size => branch.parents[level..level + 1]
    :branch(branch) => branch.categories
  }
}

pub Extent is Shown {
  fn text(self) -> Text {
    match self {
      :range(low, high) | :bands(some(low), some(high)) => if low == high {
        "{low}"
      } else {
        "{low} to {high}"
      }
      :bands(none, some(high)) => "under {i128(high) + 1}"
      :bands(some(low), none) => "{low} and over"
      :bands(none, none) => "any"
      :one_of(categories) => categories.map(category => printed(category)).join(" or ")
      :branch(branch) => {
        parents = branch.parents.map(parent => "{printed(parent, is_nested: true)} > ")
        categories = branch.categories.map(category => printed(category, is_nested: true))
        parents.join("") + categories.join(" or ")
      }
    }
  }
}

// A category is put in quotes if a reader couldn't otherwise tell where it starts and ends, or see
// what's in it.
fn printed(category: Str, is_nested: Bool = false) -> Text {
  is_plain = not category.is_empty()
    and unicode.trim(category) == category
    and not has_word_or(category)
    and not category.chars.any(char => char is ',' | '"' or needs_escape(char))
    and not (is_nested and category.has('>'))
  if is_plain { return category }

  // JSON's own quoting leaves in some line breaks, the marks that reverse text and invisible ones.
  json.quote(category).chars.map(char => escaped(char)).join("")
}

// This is `unicode.words(category).has("or")`, which would make printing much slower.
//
// `last` reads all the characters before it, so it's given just the four bytes that one can take.
// Otherwise a long category with "or" all through it would take quadratic time.
fn has_word_or(category: Str) -> Bool {
  any at in 1..category.size {
    category[at - 1] == 'o'
      and category[at] == 'r'
      and (category[..at - 1].last_bytes(4).chars.last() else ' ').is_space()
      and (category[at + 1..].chars.first() else ' ').is_space()
  }
}

// The three are a zero-width space, a word joiner and a byte order mark. Other invisible
// characters, such as U+200C, are part of how some languages are spelled.
fn needs_escape(char: Char) -> Bool {
  char.is_unsafe_to_print() or char is '\u{200b}' | '\u{2060}' | '\u{feff}'
}

fn escaped(char: Char) -> Text {
  if not needs_escape(char) { return "{char}" }
  "{char}".to_utf16().map(unit => `\u` + Int(unit).hex(4)).join("")
}

// A key's name and a group's extent on it.
pub data Term { key: Text, extent: Extent }

// Has a term for each key. `split` lists them in the order of its keys, but a description that was
// made by hand can have them in any.
pub data Description { terms: List<Term> }

pub Description is Shown {
  fn text(self) -> Text {
    if @terms.is_empty() { return "all records" }
    @terms.map(term => "{term.key} {term.extent}").join(", ")
  }
}

pub spec fn are_disjoint(a: Extent, b: Extent) -> Bool {
  every value: Value { not (covers(a, value) and covers(b, value)) }
}

pub spec fn is_inside(inner: Extent, outer: Extent) -> Bool {
  every value: Value {
    if covers(inner, value) { covers(outer, value) }
  }
}

pub spec fn meet(a: Extent, b: Extent) -> Bool {
  low_of(a) <= high_of(b)
    and low_of(b) <= high_of(a)
    and every level in 0..min(depth_of(a), depth_of(b)) {
      any category in categories_at(level, a) { categories_at(level, b).has(category) }
    }
}

pub spec fn is_value_for(value: Value, extent: Extent) -> Bool {
  match extent {
    :range(_, _) | :bands(_, _) => value is :number(_)
    :one_of(_) => value is :category(_)
    :branch(branch) => value is :path(path) and path.size == branch.level_count
  }
}

pub spec fn has_values(description: Description, values: [Value]) -> Bool {
  description.terms.size == values.size
    and every at, term in description.terms { covers(term.extent, values[at]) }
}
