// Every record's value for one key. From here on, a record is just its position.
import ./bands { Bands }
import ./description { Branch, Extent, Value }
import ./levels { Levels }

pub type Column = numbers(List<Int>) | categories(List<Text>) | banded(Bands) | nested(Levels)

// Returns the narrowest extent that has the values of all these members.
pub fn Column.extent(self, members: [Size]) -> Extent {
  require not members.is_empty()
  proved require @has_values_of(members)
  claim never panics
  claim @is_spanned_by(result, members)

  match self {
    :numbers(numbers) => {
      (low, high) = limits_of(numbers, members)
      :range(low, high)
    }
    :categories(categories) => :one_of(listed(categories, members))
    :banded(bands) => {
      (lowest, highest) = limits_of(bands.indexes, members)
      bands.extent(lowest, highest)
    }
    :nested(levels) => {
      at = levels.level_to_cut(members)
      :branch(Branch {
        parents: levels.categories[..at].map(level => level[members[0]]),
        categories: listed(levels.categories[at], members),
        level_count: levels.categories.size,
      })
    }
  }
}

fn limits_of(numbers: [Int], members: [Size]) -> (Int, Int) {
  proved require members.size > 0 and every member in members { member < numbers.size }
  claim never panics
  claim are_limits(result.0, result.1, numbers, members)

  var low = numbers[members[0]], high = low
  for member in members {
    low = min(low, numbers[member])
    high = max(high, numbers[member])
  }

  (low, high)
}

// Lists the members' categories once each, in order.
fn listed(categories: [Text], members: [Size]) -> List<Text> {
  proved require every member in members { member < categories.size }
  claim never panics
  claim are_listed(result, categories, members)

  var seen = Set<Text>()
  for at, member in members {
    invariant every other in members[..at] {
      other < categories.size and seen.has(categories[other])
    }

    invariant every category in seen {
      any other in members { other < categories.size and categories[other] == category }
    }

    seen.add(categories[member])
  }

  seen.keys().sorted()
}

// Measures how far apart the members' values are. `extent` is theirs.
pub fn Column.span(self, extent: Extent, members: [Size]) -> u64 {
  proved require members.size > 0 and @is_spanned_by(extent, members)
  claim never panics
  claim @has_span(result, extent, members)

  match (self, extent) {
    (:numbers(_), :range(low, high)) => u64(i128(high) - i128(low))
    (:categories(_), :one_of(categories)) => u64(categories.size - 1)
    (:banded(bands), _) => {
      (lowest, highest) = limits_of(bands.indexes, members)
      u64(highest - lowest)
    }
    (:nested(levels), _) => u64(levels.count_paths(members) - 1)
    else => panic("an extent isn't of its column's kind")
  }
}

pub spec fn Column.has_span(self, span: Int, extent: Extent, members: [Size]) -> Bool {
  match self {
    :numbers(_) => extent is :range(low, high) and span == high - low
    :categories(_) => extent is :one_of(categories) and span == categories.size - 1
    :banded(bands) => any lowest in bands.indexes {
      are_limits(lowest, lowest + span, bands.indexes, members)
    }
    :nested(levels) => span == levels.path_count(members) - 1
  }
}

// What the column holds in place of a member's value. On a banded key, that's the index of its
// band, and on a nested one, its path's id. On the others, it's the value itself.
pub spec fn Column.stand_in(self, member: Int) -> Value? {
  match self {
    :numbers(numbers) => :number(try numbers.get(member))
    :categories(categories) => :category(try categories.get(member))
    :banded(bands) => :number(try bands.indexes.get(member))
    :nested(levels) => :number(try levels.path_ids.get(member))
  }
}

// The member is what the column would hold for a record with this value.
pub spec fn Column.stands_for(self, member: Int, value: Value) -> Bool {
  match self {
    :numbers(_) | :categories(_) => @stand_in(member) == value
    :banded(bands) => value is :number(number)
      and bands.indexes.get(member) is some(band)
      and bands.is_in(band, number)
    :nested(levels) => value is :path(path) and levels.has_path(member, path)
  }
}

pub spec fn Column.has_values_of(self, members: [Size]) -> Bool {
  every member in members { @stand_in(member) is not none }
}

// The extent has every member's value, and each value or band that it names is some member's.
pub spec fn Column.is_spanned_by(self, extent: Extent, members: [Size]) -> Bool {
  @has_values_of(members) and match self {
    :numbers(numbers) => extent is :range(low, high) and are_limits(low, high, numbers, members)
    :categories(categories) => extent is :one_of(names) and are_listed(names, categories, members)
    :banded(bands) => any lowest in bands.indexes {
      any highest in bands.indexes {
        are_limits(lowest, highest, bands.indexes, members)
          and bands.is_extent(extent, lowest, highest)
      }
    }
    :nested(levels) => extent is :branch(branch) and is_branch_of(branch, levels, members)
  }
}

spec fn is_branch_of(branch: Branch, levels: Levels, members: [Size]) -> Bool {
  level = levels.categories.get(branch.parents.size) else return false
  branch.level_count == levels.categories.size
    and branch.parents.size == levels.first_difference(members)
    and are_listed(branch.categories, level, members)
    and every at, parent in branch.parents {
      every member in members { levels.categories[at].get(member) == parent }
    }
}

// These are the least and the greatest of the members' numbers.
spec fn are_limits(low: Int, high: Int, numbers: [Int], members: [Size]) -> Bool {
  (every member in members { member < numbers.size and low <= numbers[member] <= high })
    and (any member in members { numbers[member] == low })
    and any member in members { numbers[member] == high }
}

// The list has just the members' categories.
spec fn are_listed(names: [Text], categories: [Text], members: [Size]) -> Bool {
  (every member in members { member < categories.size and names.has(categories[member]) })
    and every name in names {
      any member in members { categories[member] == name }
    }
}

// The numbers or categories that a cut of these members goes by.
pub spec fn Column.to_cut(self, members: [Size]) -> Column {
  match self {
    :numbers(_) | :categories(_) => self
    :banded(bands) => :numbers(bands.indexes)
    :nested(levels) => :categories(levels.categories_to_cut(members))
  }
}

// `first` and `second` lie apart on whatever a cut of these members goes by.
pub spec fn Column.separates(self, first: [Size], second: [Size], members: [Size]) -> Bool {
  match self {
    :numbers(numbers) => are_all_below(numbers, first, second)
    :banded(bands) => are_all_below(bands.indexes, first, second)
    :categories(categories) => share_no_category(categories, first, second)
    :nested(levels) => share_no_category(levels.categories_to_cut(members), first, second)
  }
}

spec fn are_all_below(numbers: [Int], first: [Size], second: [Size]) -> Bool {
  every a in first {
    every b in second {
      a < numbers.size and b < numbers.size and numbers[a] < numbers[b]
    }
  }
}

spec fn share_no_category(categories: [Text], first: [Size], second: [Size]) -> Bool {
  every a in first {
    every b in second {
      a < categories.size and b < categories.size and categories[a] != categories[b]
    }
  }
}
