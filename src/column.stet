// Every record's value for one key. From here on, a record is just its position.
import ./description { Extent, Value, covers }

pub type Column = numbers(List<Int>) | categories(List<Text>)

// Returns the narrowest extent that has the values of all these members.
pub fn Column.extent(self, members: [Size]) -> Extent {
  require not members.is_empty()
  proved require @has_values_of(members)
  claim never panics
  claim @is_spanned_by(result, members)

  match self {
    :numbers(numbers) => {
      var low = numbers[members[0]], high = low
      for member in members {
        low = min(low, numbers[member])
        high = max(high, numbers[member])
      }

      :range(low, high)
    }
    :categories(categories) => {
      var seen = Set<Text>()
      for at, member in members {
        invariant every other in members[..at] {
          other < categories.size and seen.has(categories[other])
        }

        invariant every category in seen {
          any other in members { other < categories.size and categories[other] == category }
        }

        seen.add(categories[member])
      }

      :one_of(seen.keys().sorted())
    }
  }
}

// Measures how far apart the members' values are. `extent` is theirs.
pub fn Column.span(self, extent: Extent, members: [Size]) -> u64 {
  proved require members.size > 0 and @is_spanned_by(extent, members)
  claim never panics
  claim @has_span(result, extent, members)

  match (self, extent) {
    (:numbers(_), :range(low, high)) => u64(i128(high) - i128(low))
    (:categories(_), :one_of(categories)) => u64(categories.size - 1)
    else => panic("an extent isn't of its column's kind")
  }
}

pub spec fn Column.has_span(self, span: Int, extent: Extent, _members: [Size]) -> Bool {
  match self {
    :numbers(_) => extent is :range(low, high) and span == high - low
    :categories(_) => extent is :one_of(categories) and span == categories.size - 1
  }
}

pub spec fn Column.value(self, member: Int) -> Value? {
  match self {
    :numbers(numbers) => :number(try numbers.get(member))
    :categories(categories) => :category(try categories.get(member))
  }
}

pub spec fn Column.has_values_of(self, members: [Size]) -> Bool {
  every member in members { @value(member) is not none }
}

// The extent has every member's value, and each value that it names is some member's.
pub spec fn Column.is_spanned_by(self, extent: Extent, members: [Size]) -> Bool {
  (every member in members { @value(member) is some(value) and covers(extent, value) })
    and match extent {
      :range(low, high) => @is_held(:number(low), members) and @is_held(:number(high), members)
      :one_of(categories) => every category in categories { @is_held(:category(category), members) }
      :bands(_, _) => false
    }
}

spec fn Column.is_held(self, value: Value, members: [Size]) -> Bool {
  any member in members { @value(member) == value }
}

// The first's numbers are all below the second's, or they have no category in common.
pub spec fn Column.separates(self, first: [Size], second: [Size]) -> Bool {
  every a in first {
    every b in second {
      match self {
        :numbers(numbers) => a < numbers.size and b < numbers.size and numbers[a] < numbers[b]
        :categories(categories) =>
          a < categories.size and b < categories.size and categories[a] != categories[b]
      }
    }
  }
}
