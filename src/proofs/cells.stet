// Why the two halves of a cell lie within it, and apart from each other.
part of partition

proof fn fewer_members_lie_within(inner: Cell, outer: Cell, columns: [Column]) {
  require inner.is_described(columns), outer.is_described(columns)
  require every member in inner.members { outer.members.has(member) }
  claim inner.is_within(outer)
}

proof fn separate_cells_are_apart(
  first: Cell,
  second: Cell,
  cell: Cell,
  columns: [Column],
  key: Size,
) {
  require first.is_described(columns), second.is_described(columns), cell.is_described(columns)
  require is_shared_out(cell.members, first.members, second.members)
  require key < columns.size,
    columns[key].to_cut(cell.members).separates(first.members, second.members)
  claim are_apart(first, second)
}
