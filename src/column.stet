// Every record's value for one key. From here on, a record is just its position.
import ./bands { Bands }
import ./description { Extent, Value }

pub type Column = numbers(List<Int>) | categories(List<Text>) | banded(Bands)

// Returns the narrowest extent that has the values of all these members.
pub fn Column.extent(self, members: [Size]) -> Extent {
  require not members.is_empty()
  proved require @has_values_of(members)
  claim never panics
  claim @is_spanned_by(result, members)

  match self {
    :numbers(numbers) => {
      (low, high) = limits_of(numbers, members)
      :range(low, high)
    }
    :categories(categories) => {
      var seen = Set<Text>()
      for at, member in members {
        invariant every other in members[..at] {
          other < categories.size and seen.has(categories[other])
        }

        invariant every category in seen {
          any other in members { other < categories.size and categories[other] == category }
        }

        seen.add(categories[member])
      }

      :one_of(seen.keys().sorted())
    }
    :banded(bands) => {
      (lowest, highest) = limits_of(bands.indexes, members)
      bands.extent(lowest, highest)
    }
  }
}

fn limits_of(numbers: [Int], members: [Size]) -> (Int, Int) {
  proved require members.size > 0 and every member in members { member < numbers.size }
  claim never panics
  claim are_limits(result.0, result.1, numbers, members)

  var low = numbers[members[0]], high = low
  for member in members {
    low = min(low, numbers[member])
    high = max(high, numbers[member])
  }

  (low, high)
}

// Measures how far apart the members' values are. `extent` is theirs.
pub fn Column.span(self, extent: Extent, members: [Size]) -> u64 {
  proved require members.size > 0 and @is_spanned_by(extent, members)
  claim never panics
  claim @has_span(result, extent, members)

  match (self, extent) {
    (:numbers(_), :range(low, high)) => u64(i128(high) - i128(low))
    (:categories(_), :one_of(categories)) => u64(categories.size - 1)
    (:banded(bands), _) => {
      (lowest, highest) = limits_of(bands.indexes, members)
      u64(highest - lowest)
    }
    else => panic("an extent isn't of its column's kind")
  }
}

pub spec fn Column.has_span(self, span: Int, extent: Extent, members: [Size]) -> Bool {
  match self {
    :numbers(_) => extent is :range(low, high) and span == high - low
    :categories(_) => extent is :one_of(categories) and span == categories.size - 1
    :banded(bands) => any lowest in bands.indexes {
      are_limits(lowest, lowest + span, bands.indexes, members)
    }
  }
}

// On a banded key, this is the index of the member's band.
pub spec fn Column.value(self, member: Int) -> Value? {
  match self {
    :numbers(numbers) => :number(try numbers.get(member))
    :categories(categories) => :category(try categories.get(member))
    :banded(bands) => :number(try bands.indexes.get(member))
  }
}

// The member is what the column would hold for a record with this value.
pub spec fn Column.stands_for(self, member: Int, value: Value) -> Bool {
  :banded(bands) = self else return @value(member) == value
  band = bands.indexes.get(member) else return false
  value is :number(number) and bands.is_in(band, number)
}

pub spec fn Column.has_values_of(self, members: [Size]) -> Bool {
  every member in members { @value(member) is not none }
}

// The extent has every member's value, and each value or band that it names is some member's.
pub spec fn Column.is_spanned_by(self, extent: Extent, members: [Size]) -> Bool {
  @has_values_of(members) and match self {
    :numbers(numbers) => extent is :range(low, high) and are_limits(low, high, numbers, members)
    :categories(categories) => extent is :one_of(listed) and are_listed(listed, categories, members)
    :banded(bands) => any lowest in bands.indexes {
      any highest in bands.indexes {
        are_limits(lowest, highest, bands.indexes, members)
          and bands.is_extent(extent, lowest, highest)
      }
    }
  }
}

// These are the least and the greatest of the members' numbers.
spec fn are_limits(low: Int, high: Int, numbers: [Int], members: [Size]) -> Bool {
  (every member in members { member < numbers.size and low <= numbers[member] <= high })
    and (any member in members { numbers[member] == low })
    and any member in members { numbers[member] == high }
}

// The list has just the members' categories.
spec fn are_listed(listed: [Text], categories: [Text], members: [Size]) -> Bool {
  (every member in members { member < categories.size and listed.has(categories[member]) })
    and every category in listed {
      any member in members { categories[member] == category }
    }
}

// The numbers or categories that a cut of these members goes by.
pub spec fn Column.to_cut(self, _members: [Size]) -> Column {
  match self {
    :numbers(_) | :categories(_) => self
    :banded(bands) => :numbers(bands.indexes)
  }
}

// The first's numbers or bands are all below the second's, or they have no category in common.
pub spec fn Column.separates(self, first: [Size], second: [Size]) -> Bool {
  every a in first {
    every b in second {
      match self {
        :numbers(numbers) => a < numbers.size and b < numbers.size and numbers[a] < numbers[b]
        :categories(categories) =>
          a < categories.size and b < categories.size and categories[a] != categories[b]
        :banded(bands) =>
          a < bands.indexes.size and b < bands.indexes.size and bands.indexes[a] < bands.indexes[b]
      }
    }
  }
}
