// Finds the descriptions that each of many records fits. Here a record is just a list of values,
// with one for each term.
import ./description { Description, Value, has_values, is_value_for }
import ./gaps { parts_of }
import ./hull { Hull, hulls_of }

// A record and a description that it fits, by their positions.
pub data Fit { record: Size, description: Size }

// Finds every fit between the candidate records and a run of descriptions.
//
// A record is only tried on the parts of the run whose hull it's in, which is usually just one.
pub fn fits_among(
  descriptions: [Description],
  run: [Size],
  records: [List<Value>],
  candidates: [Size],
) -> List<Fit> {
  decreases run.size
  claim terminates
  claim if are_comparable(descriptions, run, records) {
    every fit: Fit {
      result.has(fit)
        == (run.has(fit.description)
          and candidates.has(fit.record)
          and fit.holds(descriptions, records))
    }
  }

  start = run.first() else return []
  hulls = hulls_of(descriptions, run)
  near = candidates.filter(record => are_inside(records[record], hulls))
  if near.is_empty() { return [] }
  if run.size == 1 {
    return near.map(record => Fit { record, description: start })
  }

  var fits = List<Fit>()
  parts = parts_of(descriptions, run)
  for done, part in parts {
    invariant if are_comparable(descriptions, run, records) {
      every fit: Fit {
        fits.has(fit)
          == ((any searched in parts[..done] { searched.has(fit.description) })
            and near.has(fit.record)
            and fit.holds(descriptions, records))
      }
    }

    // allow(deep-input): `parts_of` leaves a fixed share of a run out of each part.
    fits.append(fits_among(descriptions, part, records, near))
  }

  fits
}

// Lists each record's descriptions, in ascending order.
pub fn by_record(fits: [Fit], record_count: Size) -> List<List<Size>> {
  claim result.size == record_count
  claim every record, listed in result {
    every description: Size {
      listed.has(description) == fits.has(Fit { record, description })
    }
  }

  var lists = List.filled(record_count, List<Size>())
  for fit in fits { lists[fit.record].push(fit.description) }
  for edit listed in lists { listed.sort() }
  lists
}

fn are_inside(values: [Value], hulls: [Hull]) -> Bool {
  every at, hull in hulls { hull.has(values[at]) }
}

// Every record has a value of the right kind for each term of the run's descriptions.
pub spec fn are_comparable(
  descriptions: [Description],
  run: [Size],
  records: [List<Value>],
) -> Bool {
  every at in run {
    at < descriptions.size and every record in records {
      record.size == descriptions[at].terms.size and every term_at, term in descriptions[at].terms {
        is_value_for(record[term_at], term.extent)
      }
    }
  }
}

pub spec fn Fit.holds(self, descriptions: [Description], records: [List<Value>]) -> Bool {
  descriptions.get(@description) is some(description)
    and records.get(@record) is some(record)
    and has_values(description, record)
}
