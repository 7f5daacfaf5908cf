// Why `split`'s groups keep its claims, and which key goes with each term in the simple cases.
part of mondrian

// Equal records fit the same descriptions, and each record fits only its own group's.
proof fn fitting_keeps_equals_together<Record>(
  records: [Record],
  keys: [Key<Record>],
  groups: [Group],
) {
  require each_is_in_one_group(records.size, groups)
  require each_fits_its_group(records, keys, groups), none_fits_two(keys, groups)
  claim equals_stay_together(records, keys, groups)

  prove every a in 0..records.size {
    every group in groups {
      group.members.has(a) == is_fit(records[a], keys, group.description)
    }
  }
}

proof fn members_fit<Record>(
  cell: Cell,
  group: Group,
  records: [Record],
  keys: [Key<Record>],
  columns: [Column],
) {
  require cell.is_described(columns), columns.size == keys.size
  require group.members == cell.members, every member in group.members { member < records.size }
  require group.description.terms.size == keys.size
  require every at, term in group.description.terms { term.extent == cell.extents[at] }
  require every at, key in keys {
    every member, record in records { columns[at].stands_for(member, key.value(record)) }
  }

  claim every member in group.members { is_fit(records[member], keys, group.description) }
}

proof fn obstacles_become_reasons<Record>(
  leaf: Leaf,
  group: Group,
  keys: [Key<Record>],
  columns: [Column],
  minimums: Minimums,
  search_limit: Size,
) {
  require partition.are_true_obstacles(
    leaf.obstacles, columns, group.members, minimums, search_limit,
  )
  require group.reasons.size == keys.size, columns.size == keys.size
  require every at, reason in group.reasons {
    reason.key == keys[at].name and reason.obstacle == leaf.obstacles[at]
  }

  claim has_true_reasons(group, keys, columns, minimums)
  claim if search_limit >= default_search_limit { only_gives_up_beyond(14, group, columns) }
}

proof fn groups_keep_the_members(leaves: [Leaf], groups: [Group], everyone: [Size]) {
  require every at, position in everyone { position == at }
  require groups.size == leaves.size,
    every at, group in groups { group.members == leaves[at].cell.members }
  require every member: Size {
    leaves.sum(leaf => leaf.cell.members.count_of(member)) == everyone.count_of(member)
  }

  claim each_is_in_one_group(everyone.size, groups)

  // Each position starts out listed once.
  prove every position: Size { everyone.count_of(position) == Int(position < everyone.size) }
}

proof fn names_in_order_pair_by_position<Record>(keys: [Key<Record>], terms: [Term]) {
  require are_named_in_order(keys, terms)
  claim every term_at in 0..terms.size {
    every key_at in 0..keys.size {
      are_paired(keys, key_at, terms, term_at) == (key_at == term_at)
    }
  }
}

// A key with a name of its own goes with the first term of that name, wherever it's listed.
proof fn distinct_names_pair_by_name<Record>(keys: [Key<Record>], terms: [Term]) {
  require keys.all_distinct(key => key.name)
  claim every term_at, term in terms {
    every key_at, key in keys {
      are_paired(keys, key_at, terms, term_at)
        == (key.name == term.key and terms[..term_at].count(other => other.key == term.key) == 0)
    }
  }
}
