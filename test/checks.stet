// Checks a large split's groups, for the scripts beside it.
import mondrian { Group, Key, Variety }

// Panics unless each group meets the minimums, and each record is in just one and fits it.
pub fn check_groups<Record>(
  groups: [Group],
  records: [Record],
  keys: [Key<Record>],
  min_size: Int,
  variety: Variety<Record>,
) {
  var times_seen = List.filled(records.size, 0)
  for group in groups {
    answers = Set.of(group.members.map(member => variety.answer(records[member])))
    if group.members.size < min_size or answers.size < variety.at_least {
      panic("a group falls short")
    }

    for member in group.members {
      if not mondrian.fits(records[member], keys, group.description) { panic("a misfit") }
      times_seen[member] += 1
    }
  }

  if times_seen.any(times => times != 1) { panic("a record isn't in exactly one group") }
}
