// What the words in the claims mean. These are never compiled, and are kept apart from the code
// that they check.
part of mondrian

// How a key is read.

internal spec fn Key.value(self, record: Record) -> Value {
  match @reader {
    :number(number_of) | :band(number_of, _) => :number(number_of(record))
    :category(category_of) => :category(category_of(record))
    :path(levels) => :path(path_of(record, levels))
  }
}

// The column is of the key's kind, and has its starts.
spec fn Key.is_read_into(self, column: Column) -> Bool {
  match @reader {
    :number(_) => column is :numbers(_)
    :category(_) => column is :categories(_)
    :band(_, starts) => column is :banded(bands)
      and every number: Int { bands.starts.has(number) == starts.has(number) }
    :path(readers) => column is :nested(levels) and levels.categories.size == readers.size
  }
}

// For `split`.

spec fn is_acceptable<Record>(
  members: [Size],
  records: [Record],
  min_size: Int,
  variety: Variety<Record>?,
) -> Bool {
  members.size >= min_size
    and if variety is some(asked) {
      variety_of(records.map(record => asked.answer(record)), members) >= asked.at_least
    }
}

spec fn is_fit<Record>(record: Record, keys: [Key<Record>], description: Description) -> Bool {
  description.terms.size == keys.size
    and every at, key in keys { covers(description.terms[at].extent, key.value(record)) }
}

spec fn are_named_in_order<Record>(keys: [Key<Record>], terms: [Term]) -> Bool {
  keys.size == terms.size and every at, term in terms { keys[at].name == term.key }
}

// The groups have no other members, either.
spec fn each_is_in_one_group(record_count: Int, groups: [Group]) -> Bool {
  every position: Size {
    groups.sum(group => group.members.count_of(position)) == Int(position < record_count)
  }
}

spec fn each_fits_its_group<Record>(
  records: [Record],
  keys: [Key<Record>],
  groups: [Group],
) -> Bool {
  every group in groups {
    every member in group.members {
      member < records.size and is_fit(records[member], keys, group.description)
    }
  }
}

// This covers any record at all, and not only those that were split.
spec fn none_fits_two<Record>(keys: [Key<Record>], groups: [Group]) -> Bool {
  every record: Record {
    every j in 0..groups.size {
      every i in 0..j {
        not (is_fit(record, keys, groups[i].description)
          and is_fit(record, keys, groups[j].description))
      }
    }
  }
}

spec fn equals_stay_together<Record>(
  records: [Record],
  keys: [Key<Record>],
  groups: [Group],
) -> Bool {
  every a in 0..records.size {
    every b in 0..records.size {
      if every key in keys { key.value(records[a]) == key.value(records[b]) } {
        every group in groups { group.members.has(a) == group.members.has(b) }
      }
    }
  }
}

spec fn has_true_reasons<Record>(
  group: Group,
  keys: [Key<Record>],
  columns: [Column],
  minimums: Minimums,
) -> Bool {
  opaque

  group.reasons.size == keys.size
    and columns.size == keys.size
    and every at, reason in group.reasons {
      reason.key == keys[at].name
        and is_true_obstacle(reason.obstacle, columns[at], group.members, minimums)
    }
}

spec fn only_gives_up_beyond(category_count: Int, group: Group, columns: [Column]) -> Bool {
  opaque

  every at, reason in group.reasons {
    if reason.obstacle is :gave_up {
      columns.get(at) is some(column)
        and column.to_cut(group.members) is :categories(categories)
        and variety_of(categories, group.members) > category_count
    }
  }
}

// For `fits` and `find_fits`.

// The first key of a name goes with the first term of that name, and so on.
spec fn are_paired<Record>(keys: [Key<Record>], key_at: Int, terms: [Term], term_at: Int) -> Bool {
  opaque

  key = keys.get(key_at) else return false
  term = terms.get(term_at) else return false
  key.name == term.key
    and keys[..key_at].count(other => other.name == term.key)
      == terms[..term_at].count(other => other.key == term.key)
}

spec fn is_key_for<Record>(key: Key<Record>, extent: Extent) -> Bool {
  match extent {
    :range(_, _) | :bands(_, _) => key.reader is :number(_) | :band(_, _)
    :one_of(_) => key.reader is :category(_)
    :branch(branch) => key.reader is :path(levels) and levels.size == branch.level_count
  }
}

spec fn has_key_of_its_kind<Record>(keys: [Key<Record>], terms: [Term], term_at: Int) -> Bool {
  opaque

  term = terms.get(term_at) else return false
  any key_at, key in keys {
    are_paired(keys, key_at, terms, term_at) and is_key_for(key, term.extent)
  }
}

// No key goes with two terms, so if there are as many of each, none is left over.
spec fn pair_off<Record>(keys: [Key<Record>], terms: [Term]) -> Bool {
  keys.size == terms.size and every at in 0..terms.size { has_key_of_its_kind(keys, terms, at) }
}

// It has the position of each term's one key, which is of the term's kind.
spec fn is_pairing<Record>(pairing: [Size], keys: [Key<Record>], terms: [Term]) -> Bool {
  pairing.size == terms.size and every term_at, paired in pairing {
    paired < keys.size and is_key_for(keys[paired], terms[term_at].extent) and every key_at: Int {
      are_paired(keys, key_at, terms, term_at) == (key_at == paired)
    }
  }
}

spec fn is_fit_by_name<Record>(record: Record, keys: [Key<Record>], terms: [Term]) -> Bool {
  every term_at, term in terms {
    every key_at, key in keys {
      if are_paired(keys, key_at, terms, term_at) { covers(term.extent, key.value(record)) }
    }
  }
}

spec fn is_true_fit<Record>(
  fit: Fit,
  records: [Record],
  keys: [Key<Record>],
  descriptions: [Description],
) -> Bool {
  fit.record < records.size
    and fit.description < descriptions.size
    and is_fit_by_name(records[fit.record], keys, descriptions[fit.description].terms)
}

// For `labelled_lines`.

// A label has changed some group's line, and two of the lines overlap.
spec fn are_refused(groups: [Group], lines: [Description]) -> Bool {
  (any at, group in groups { lines.get(at) != group.description }) and have_overlap(lines)
}

// Whatever values fit two of the lines fit both of their groups' descriptions too.
spec fn add_no_overlap(groups: [Group], lines: [Description]) -> Bool {
  lines.size == groups.size and every values: List<Value> {
    every j in 0..groups.size {
      every i in 0..j {
        if has_values(lines[i], values) and has_values(lines[j], values) {
          has_values(groups[i].description, values) and has_values(groups[j].description, values)
        }
      }
    }
  }
}
