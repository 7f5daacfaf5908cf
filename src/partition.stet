// Splits the records again and again, until no group has an acceptable cut.
part proofs/cells

import u128
import ./category_cut
import ./column { Column }
import ./cut { Cut, is_true_obstacle, may_outlast }
import ./description { Extent, are_disjoint, is_inside }
import ./minimums { Minimums }
import ./obstacle { Obstacle }
import ./ordered_cut

// Some of the records, with their extent on each key.
pub data Cell { members: List<Size>, extents: List<Extent> }

// A cell that can't be split, with the obstacle on each key.
pub data Leaf { cell: Cell, obstacles: List<Obstacle> }

type Outcome = halved(Cell, Cell) | stuck(List<Obstacle>)

// Returns the leaves in order, with the first side of each cut before the second. The members have
// to be acceptable as one group.
pub fn leaves(
  columns: [Column],
  take members: List<Size>,
  minimums: Minimums,
  search_limit: Size,
) -> List<Leaf> {
  proved require minimums.are_met_by(members) and minimums.has_answers_of(members)
  proved require every column in columns { column.has_values_of(members) }
  claim never panics
  claim every leaf in result { minimums.are_met_by(leaf.cell.members) }
  claim every leaf in result { minimums.has_answers_of(leaf.cell.members) }
  claim every leaf in result { leaf.cell.is_described(columns) }
  claim every leaf in result {
    are_true_obstacles(leaf.obstacles, columns, leaf.cell.members, minimums, search_limit)
  }

  claim every j in 0..result.size {
    every i in 0..j { are_apart(result[i].cell, result[j].cell) }
  }

  claim every member: Size {
    result.sum(leaf => leaf.cell.members.count_of(member)) == (old members).count_of(member)
  }

  whole = Cell.of(columns, members)
  whole_spans = whole.spans(columns)
  spec everyone = whole.members

  // Lopsided cuts can nest deeply, so the cells wait in a list and not on the stack.
  var waiting: List<Cell> = [whole], done = List<Leaf>()
  while waiting.pop() is some(cell) {
    // A cell of n members leads to at most 2n - 1 cells, counting itself.
    decreases waiting.sum(other => 2 * other.members.size - 1)

    invariant every other in waiting { minimums.are_met_by(other.members) }
    invariant every other in waiting { minimums.has_answers_of(other.members) }
    invariant every other in waiting { other.is_described(columns) }
    invariant every leaf in done { leaf.cell.is_described(columns) }

    // A cell is only done once every key has met a real obstacle.
    invariant every leaf in done {
      are_true_obstacles(leaf.obstacles, columns, leaf.cell.members, minimums, search_limit)
    }

    // All the cells are apart from each other, since a cut's sides are apart and lie within the
    // cell that they replace.
    invariant every j in 0..done.size {
      every i in 0..j { are_apart(done[i].cell, done[j].cell) }
    }

    invariant every j in 0..waiting.size {
      every i in 0..j { are_apart(waiting[j], waiting[i]) }
    }

    invariant every leaf in done {
      every other in waiting { are_apart(leaf.cell, other) }
    }

    invariant every member: Size {
      waiting.sum(other => other.members.count_of(member))
          + done.sum(leaf => leaf.cell.members.count_of(member))
        == everyone.count_of(member)
    }

    keys = widest_first(cell.spans(columns), whole_spans)
    match take try_keys(columns, cell, keys, minimums, search_limit) {
      :halved(first, second) => {
        waiting.push(second)
        waiting.push(first)
      }
      :stuck(obstacles) => done.push(Leaf { cell, obstacles })
    }
  }

  done
}

fn Cell.of(columns: [Column], take members: List<Size>) -> Cell {
  proved require members.size > 0 and every column in columns { column.has_values_of(members) }
  claim never panics
  claim result.members == old members and result.is_described(columns)

  Cell { extents: columns.map(column => column.extent(members)), members }
}

fn Cell.spans(self, columns: [Column]) -> List<u64> {
  proved require @members.size > 0 and @is_described(columns)
  claim never panics
  claim result.size == columns.size
  claim every key, column in columns { column.has_span(result[key], @extents[key], @members) }

  List.filled_by(columns.size, key => columns[key].span(@extents[key], @members))
}

// Keys have different units, so a key's width is the share of the whole's span that a cell spans.
// Keys that are as wide stay in the caller's order.
fn widest_first(spans: [u64], whole_spans: [u64]) -> List<Size> {
  proved require spans.size == whole_spans.size
  claim never panics
  claim are_all_keys(result, spans.size)
  claim every j in 0..result.size {
    every i in 0..j {
      is_wider(result[i], result[j], spans, whole_spans)
        or (result[i] < result[j] and not is_wider(result[j], result[i], spans, whole_spans))
    }
  }

  widths =
    List.filled_by(spans.size, key => Width { part: spans[key], whole: max(whole_spans[key], 1) })

  var keys = List.filled_by(widths.size, key => Size(key))
  keys.sort_with((a, b) => widths[a].exceeds(widths[b]))
  keys
}

// A fraction, since a float would round spans such as times in nanoseconds.
data Width { part: u64, whole: u64 }

fn Width.exceeds(self, other: Width) -> Bool {
  claim result == (@part * other.whole > other.part * @whole)

  u128.mul_wide(other.part, @whole).less(u128.mul_wide(@part, other.whole))
}

// Halves the cell on the first of these keys that has an acceptable cut.
fn try_keys(
  columns: [Column],
  cell: Cell,
  keys: [Size],
  minimums: Minimums,
  search_limit: Size,
) -> Outcome {
  proved require cell.is_described(columns) and minimums.has_answers_of(cell.members)
  proved require are_all_keys(keys, columns.size) and minimums.are_met_by(cell.members)
  claim never panics
  claim if result is :stuck(obstacles) {
    are_true_obstacles(obstacles, columns, cell.members, minimums, search_limit)
  }

  claim if result is :halved(first, second) {
    are_apart(first, second) and first.is_within(cell) and second.is_within(cell)
  }

  claim if result is :halved(first, second) {
    minimums.are_met_by(first.members) and minimums.are_met_by(second.members)
  }

  claim if result is :halved(first, second) {
    first.is_described(columns) and second.is_described(columns)
  }

  claim if result is :halved(first, second) {
    is_shared_out(cell.members, first.members, second.members)
      and first.members.size + second.members.size == cell.members.size
  }

  var obstacles = List.filled(columns.size, Obstacle.one_value)
  for at, key in keys {
    // Without this the proof needs a long search, which an importer has no saved copy of.
    invariant every tried in keys[..at] {
      is_true_obstacle(obstacles[tried], columns[tried], cell.members, minimums)
        and if obstacles[tried] is :gave_up {
          may_outlast(search_limit, columns[tried], cell.members)
        }
    }

    (first, second) = sides(columns[key], cell.members, minimums, search_limit) catch obstacle {
      obstacles[key] = obstacle
      continue
    }

    // It's proved that this never happens. It's still checked, since a changed copy may be run
    // without its proofs, and must never show a group that's too small.
    if minimums.refusal(first) is not none or minimums.refusal(second) is not none {
      panic("a cut was chosen whose sides aren't acceptable")
    }

    (first_cell, second_cell) = (Cell.of(columns, first), Cell.of(columns, second))
    proof fewer_members_lie_within(first_cell, cell, columns)
    proof fewer_members_lie_within(second_cell, cell, columns)
    proof separate_cells_are_apart(first_cell, second_cell, cell, columns, key)
    return :halved(first_cell, second_cell)
  }

  :stuck(obstacles)
}

// Members go to a side by their value alone, so those with equal values stay together.
fn sides(
  column: Column,
  members: [Size],
  minimums: Minimums,
  search_limit: Size,
) -> (List<Size>, List<Size>) fails Obstacle {
  proved require column.has_values_of(members) and minimums.has_answers_of(members)
  proved require minimums.are_met_by(members)
  claim never panics
  claim if succeeds { are_sides(result.0, result.1, column, members, minimums) }
  claim if fails :gave_up { may_outlast(search_limit, column, members) }
  claim if fails obstacle { is_true_obstacle(obstacle, column, members, minimums) }
  claim if succeeds and column is :numbers(_) | :banded(_) {
    is_most_even_side(result.0, column.to_cut(members), members, minimums)
  }

  // A country's offices aren't divided while the group spans two countries, and so at every level.
  claim if succeeds and column is :nested(levels) {
    every depth in 1..=levels.categories.size {
      if not levels.are_in_one_place(depth, members) {
        levels.have_no_place_in_common(depth, result.0, result.1)
      }
    }
  }

  match column {
    :numbers(numbers) => ordered_sides(numbers, members, minimums)
    :banded(bands) => ordered_sides(bands.indexes, members, minimums) catch :one_value {
      fail :one_band
    }
    :categories(categories) => category_sides(categories, members, minimums, search_limit)
    :nested(levels) => {
      categories = levels.categories[levels.level_to_cut(members)]
      category_sides(categories, members, minimums, search_limit)
    }
  }
}

fn ordered_sides(numbers: [Int], members: [Size], minimums: Minimums) -> (List<Size>, List<Size>)
    fails Obstacle {
  spec column = Column.numbers(numbers)
  proved require column.has_values_of(members) and minimums.has_answers_of(members)
  claim never panics
  claim if succeeds { are_sides(result.0, result.1, column, members, minimums) }
  claim if succeeds { is_most_even_side(result.0, column, members, minimums) }
  claim if fails obstacle { is_true_obstacle(obstacle, column, members, minimums) }

  threshold = ordered_cut.threshold(numbers, members, minimums)
  proof Cut.up_to(threshold)
    .sides_follow(column, members, member => member < numbers.size and numbers[member] <= threshold)
  separate(members, member => numbers[member] <= threshold)
}

fn category_sides(
  categories: [Text],
  members: [Size],
  minimums: Minimums,
  search_limit: Size,
) -> (List<Size>, List<Size>) fails Obstacle {
  spec column = Column.categories(categories)
  proved require column.has_values_of(members) and minimums.has_answers_of(members)
  proved require minimums.are_met_by(members)
  claim never panics
  claim if succeeds { are_sides(result.0, result.1, column, members, minimums) }
  claim if fails :gave_up { may_outlast(search_limit, column, members) }
  claim if fails obstacle { is_true_obstacle(obstacle, column, members, minimums) }

  first = category_cut.division(categories, members, minimums, search_limit)
  spec cut = Cut.among(first.keys())
  prove category_cut.names(cut, first)
  prove cut.is_acceptable(column, members, minimums)
  proof cut.sides_follow(
    column,
    members,
    member => member < categories.size and first.has(categories[member]),
  )
  separate(members, member => first.has(categories[member]))
}

inline fn separate(members: [Size], goes_first: fn(Size) -> Bool) -> (List<Size>, List<Size>) {
  (members.filter(member => goes_first(member)), members.filter(member => not goes_first(member)))
}

// Compares two shares as exact fractions. If the whole has one value, a cell's share is 0 out of 1.
spec fn is_wider(key: Size, other: Size, spans: [u64], whole_spans: [u64]) -> Bool {
  span_on(key, spans) * max(span_on(other, whole_spans), 1)
    > span_on(other, spans) * max(span_on(key, whole_spans), 1)
}

spec fn span_on(key: Size, spans: [u64]) -> Int { spans.get(key) else 0 }

spec fn are_all_keys(keys: [Size], key_count: Int) -> Bool {
  every key: Size { keys.has(key) == (key < key_count) }
}

pub spec fn are_true_obstacles(
  obstacles: [Obstacle],
  columns: [Column],
  members: [Size],
  minimums: Minimums,
  search_limit: Int,
) -> Bool {
  obstacles.size == columns.size and every key, column in columns {
    is_true_obstacle(obstacles[key], column, members, minimums)
      and if obstacles[key] is :gave_up { may_outlast(search_limit, column, members) }
  }
}

// These are the two sides of an acceptable cut.
spec fn are_sides(
  first: [Size],
  second: [Size],
  column: Column,
  members: [Size],
  minimums: Minimums,
) -> Bool {
  is_shared_out(members, first, second)
    and first.size + second.size == members.size
    and column.separates(first, second, members)
    and minimums.are_met_by(first)
    and minimums.are_met_by(second)
}

spec fn is_most_even_side(
  first: [Size],
  column: Column,
  members: [Size],
  minimums: Minimums,
) -> Bool {
  opaque

  any cut: Cut {
    cut.side(true, column, members) == first and cut.is_most_even(column, members, minimums)
  }
}

spec fn is_shared_out(members: [Size], first: [Size], second: [Size]) -> Bool {
  every member: Size {
    first.count_of(member) + second.count_of(member) == members.count_of(member)
  }
}

pub spec fn Cell.is_described(self, columns: [Column]) -> Bool {
  @extents.size == columns.size
    and every key, column in columns { column.is_spanned_by(@extents[key], @members) }
}

pub spec fn are_apart(a: Cell, b: Cell) -> Bool {
  any key in 0..min(a.extents.size, b.extents.size) { are_disjoint(a.extents[key], b.extents[key]) }
}

spec fn Cell.is_within(self, outer: Cell) -> Bool {
  @extents.size == outer.extents.size
    and every key, extent in @extents { is_inside(extent, outer.extents[key]) }
}
