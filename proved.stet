// A rule about two calls of `split`. It's here so that it's proved for any key functions, and not
// for just those that one program stores.
import ./mondrian { Key, Minimum, Variety, split }

// Changing records' numbers within their bands changes no group, description or reason, so long as
// no other key or answer changes with them.
pub proof fn numbers_within_a_band_are_ignored<Record>(
  records: [Record],
  changed: [Record],
  keys: [Key<Record>],
  min_size: Minimum,
  variety: Variety<Record>?,
  search_limit: Size,
) {
  require records.size == changed.size
  require every key in keys { key.column(records) returns _ }
  require every key in keys { key.column(changed) returns _ }
  require every key in keys { are_alike(key, records, changed) }
  require if variety is some(asked) {
    records.map(record => asked.answer(record)) == changed.map(record => asked.answer(record))
  }

  claim if split(records, keys, min_size, variety, search_limit) returns groups {
    if split(changed, keys, min_size, variety, search_limit) returns others { groups == others }
  }

  prove every key in keys { key.column(records) == key.column(changed) } by {
    alike_records_make_one_column(key, records, changed)
  }
}

// Each record keeps its value, or for a banded key, stays on the same side of every start.
spec fn are_alike<Record>(key: Key<Record>, records: [Record], changed: [Record]) -> Bool {
  records.size == changed.size and every at, record in records {
    if key.reader is :band(number_of, starts) {
      every start in starts {
        (number_of(record) >= start) == (number_of(changed[at]) >= start)
      }
    } else {
      key.value(record) == key.value(changed[at])
    }
  }
}

proof fn alike_records_make_one_column<Record>(
  key: Key<Record>,
  records: [Record],
  changed: [Record],
) {
  require key.column(records) returns _, key.column(changed) returns _
  require are_alike(key, records, changed)
  claim key.column(records) == key.column(changed)

  a = key.column(records)
  b = key.column(changed)
  prove every at, record in records {
    a.stands_for(at, key.value(record)) and b.stands_for(at, key.value(changed[at]))
  }

  match key.reader {
    :number(_) => prove a == b
    :category(_) => prove a == b
    :band(_, _) => {
      prove a is :banded(x) and b is :banded(y) and x.starts == y.starts
      prove a is :banded(x) and b is :banded(y) and x.indexes.size == y.indexes.size
      prove a is :banded(x)
        and b is :banded(y)
        and every at in 0..records.size { x.indexes[at] == y.indexes[at] }
      prove a == b
    }
    :path(_) => {
      prove a is :nested(x) and b is :nested(y) and x.categories == y.categories
      prove a == b
    }
  }
}
