// Finds the descriptions that each of many records fits. A row is a record's value for each term.
import ./description { Description, Value }
import ./gaps { parts_of }
import ./hull { Hull, is_of_kind }
import ./overlap { has_values }

// A row and a description that it fits, by their positions.
pub data Fit { row: Size, description: Size }

// Finds every fit between the candidate rows and a run of descriptions.
//
// A row is only tried on the parts of the run whose hull it's in, which is usually just one.
pub fn fits_among(
  descriptions: [Description],
  run: [Size],
  rows: [List<Value>],
  candidates: [Size],
) -> List<Fit> {
  decreases run.size
  claim terminates
  claim if are_comparable(descriptions, run, rows) {
    every fit: Fit {
      result.has(fit)
        == (run.has(fit.description)
          and candidates.has(fit.row)
          and is_true(fit, descriptions, rows))
    }
  }

  start = run.first() else return []
  hulls = List.filled_by(descriptions[start].terms.size, at => Hull(descriptions, run, at))
  near = candidates.filter(row => are_inside(rows[row], hulls))
  if near.is_empty() { return [] }
  if run.size == 1 { return near.map(row => Fit { row, description: start }) }

  var fits = List<Fit>()
  parts = parts_of(descriptions, run)
  for done, part in parts {
    invariant if are_comparable(descriptions, run, rows) {
      every fit: Fit {
        fits.has(fit)
          == ((any searched in parts[..done] { searched.has(fit.description) })
            and near.has(fit.row)
            and is_true(fit, descriptions, rows))
      }
    }

    // allow(deep-input): each call has at most 31/32 of its caller's run, and usually about half.
    fits.append(fits_among(descriptions, part, rows, near))
  }

  fits
}

// Lists each row's descriptions, in ascending order.
pub fn by_row(fits: [Fit], row_count: Size) -> List<List<Size>> {
  claim result.size == row_count
  claim every row, listed in result {
    every description: Size {
      listed.has(description) == fits.has(Fit { row, description })
    }
  }

  var lists = List.filled(row_count, List<Size>())
  for fit in fits { lists[fit.row].push(fit.description) }
  for edit listed in lists { listed.sort() }
  lists
}

fn are_inside(values: [Value], hulls: [Hull]) -> Bool {
  every at, hull in hulls { hull.has(values[at]) }
}

// Every row has a value of the right kind for each term of the run's descriptions.
pub spec fn are_comparable(descriptions: [Description], run: [Size], rows: [List<Value>]) -> Bool {
  every at in run {
    at < descriptions.size and every row in rows {
      row.size == descriptions[at].terms.size
        and every term_at, term in descriptions[at].terms { is_of_kind(row[term_at], term.extent) }
    }
  }
}

pub spec fn is_true(fit: Fit, descriptions: [Description], rows: [List<Value>]) -> Bool {
  descriptions.get(fit.description) is some(description)
    and rows.get(fit.row) is some(row)
    and has_values(description, row)
}
