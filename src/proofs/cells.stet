// Why the two halves of a cell lie within it, and apart from each other.
part of partition

proof fn fewer_members_lie_within(inner: Cell, outer: Cell, columns: [Column]) {
  require inner.is_described(columns), outer.is_described(columns)
  require every member in inner.members { outer.members.has(member) }
  claim inner.is_within(outer)
}

proof fn separate_cells_are_apart(
  first: Cell,
  second: Cell,
  cell: Cell,
  columns: [Column],
  key: Size,
) {
  require first.is_described(columns), second.is_described(columns), cell.is_described(columns)
  require is_shared_out(cell.members, first.members, second.members)
  require key < columns.size, columns[key].separates(first.members, second.members, cell.members)
  claim are_apart(first, second)

  separate_extents_are_disjoint(
    columns[key],
    first.extents[key],
    second.extents[key],
    first.members,
    second.members,
    cell.members,
  )
}

proof fn separate_extents_are_disjoint(
  column: Column,
  a: Extent,
  b: Extent,
  first: [Size],
  second: [Size],
  members: [Size],
) {
  require column.is_spanned_by(a, first), column.is_spanned_by(b, second)
  require column.separates(first, second, members)
  require every member in first { members.has(member) },
    every member in second { members.has(member) }
  claim are_disjoint(a, b)

  match column {
    :numbers(_) => prove are_disjoint(a, b)
    :categories(_) => prove are_disjoint(a, b)
    :banded(_) => prove are_disjoint(a, b)
    :nested(levels) => {
      prove levels.first_difference(first) >= levels.first_difference(members)
      prove levels.first_difference(second) >= levels.first_difference(members)
    }
  }
}
