// What a cut is, and what each obstacle says about all the cuts of a group. Only claims use this
// module, and it knows nothing of how a cut is found.
import ./column { Column }
import ./minimums { Minimums, variety_of }
import ./obstacle { Obstacle }

// The first side has the members with a number up to this one, or with one of these categories.
pub spec type Cut = up_to(Int) | among(List<Text>)

pub spec fn Cut.puts_first(self, column: Column, member: Int) -> Bool {
  match self {
    :up_to(greatest) => column.stand_in(member) is some(:number(number)) and number <= greatest
    :among(chosen) => column.stand_in(member) is some(:category(category)) and chosen.has(category)
  }
}

pub spec fn Cut.side(self, is_first: Bool, column: Column, members: [Size]) -> [Size] {
  opaque

  members.filter(member => @puts_first(column, member) == is_first)
}

pub spec fn Cut.is_big_enough(self, column: Column, members: [Size], size: Int) -> Bool {
  @side(true, column, members).size >= size and @side(false, column, members).size >= size
}

pub spec fn Cut.is_acceptable(self, column: Column, members: [Size], minimums: Minimums) -> Bool {
  opaque

  minimums.are_met_by(@side(true, column, members))
    and minimums.are_met_by(@side(false, column, members))
}

// No acceptable cut has sides that are closer in size.
pub spec fn Cut.is_most_even(self, column: Column, members: [Size], minimums: Minimums) -> Bool {
  opaque

  every other: Cut {
    if other.is_acceptable(column, members, minimums) {
      @imbalance(column, members) <= other.imbalance(column, members)
    }
  }
}

spec fn Cut.imbalance(self, column: Column, members: [Size]) -> Int {
  (@side(true, column, members).size - @side(false, column, members).size).abs()
}

// On a banded key, this says that the members are in one band.
pub spec fn has_one_value(column: Column, members: [Size]) -> Bool {
  opaque

  every a in members {
    every b in members { column.stand_in(a) == column.stand_in(b) }
  }
}

// Apart from `:gave_up`, no two are true of the same group.
pub spec fn is_true_obstacle(
  obstacle: Obstacle,
  column: Column,
  members: [Size],
  minimums: Minimums,
) -> Bool {
  opaque

  allowed = column.to_cut(members)
  match obstacle {
    :one_value => column is not :banded(_) and has_one_value(column, members)
    :one_band => column is :banded(_) and has_one_value(column, members)
    :too_small => not has_one_value(column, members)
      and every cut: Cut { not cut.is_big_enough(allowed, members, minimums.size) }
    :too_alike => (any cut: Cut { cut.is_big_enough(allowed, members, minimums.size) })
      and every cut: Cut { not cut.is_acceptable(allowed, members, minimums) }
    :gave_up => allowed is :categories(_)
  }
}

pub proof fn Cut.sides_follow(self, column: Column, members: [Size], goes_first: fn(Size) -> Bool) {
  require every member in members { @puts_first(column, member) == goes_first(member) }
  claim @side(true, column, members).size + @side(false, column, members).size == members.size
  claim @side(true, column, members) == members.filter(member => goes_first(member))
  claim @side(false, column, members) == members.filter(member => not goes_first(member))
}

// The members' categories have so many divisions that a search might not get through them.
pub spec fn may_outlast(search_limit: Int, column: Column, members: [Size]) -> Bool {
  opaque

  :categories(categories) = column.to_cut(members) else return false
  count = variety_of(categories, members)
  count > 0 and (1 << (count - 1)) > count + search_limit
}
