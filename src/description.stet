// What can be said about a group without naming its members.

// One record's value for one key.
pub type Value = number(Int) | category(Text)

// The values that a group has for one key. A range includes both of its ends, and categories are
// in ascending order.
pub type Extent = range(Int, Int) | one_of(List<Text>)

pub fn covers(extent: Extent, value: Value) -> Bool {
  match extent {
    :range(low, high) => value is :number(number) and low <= number <= high
    :one_of(categories) => value is :category(category) and categories.has(category)
  }
}

pub Extent is Shown {
  fn text(self) -> Text {
    match self {
      :range(low, high) => if low == high { "{low}" } else { "{low} to {high}" }
      :one_of(categories) => categories.join(" or ")
    }
  }
}

// A key's name and a group's extent on it.
pub data Term { key: Text, extent: Extent }

// Has a term for each key, in the order of the keys.
pub data Description { terms: List<Term> }

pub Description is Shown {
  fn text(self) -> Text {
    if @terms.is_empty() { return "all records" }
    @terms.map(term => "{term.key} {term.extent}").join(", ")
  }
}

pub spec fn are_disjoint(a: Extent, b: Extent) -> Bool {
  every value: Value { not (covers(a, value) and covers(b, value)) }
}

pub spec fn is_inside(inner: Extent, outer: Extent) -> Bool {
  every value: Value {
    if covers(inner, value) { covers(outer, value) }
  }
}
