// Finds two descriptions that one record could fit. A split never makes those, but labels can.
import ./description { Description, Value, has_values, meet }
import ./gaps { is_ascending, parts_of }
import ./hull { Hull, hulls_of }

// Returns the earliest description that overlaps another, and the earliest that it overlaps.
pub fn first_overlap(descriptions: [Description]) -> (Size, Size)? {
  require every description in descriptions { description.terms.size == descriptions[0].terms.size }
  claim if result is some((first, second)) {
    first < second < descriptions.size and overlap(descriptions[first], descriptions[second])
  }

  claim every second in 0..descriptions.size {
    every first in 0..second {
      if overlap(descriptions[first], descriptions[second]) {
        result is some(found) and found <= (first, second)
      }
    }
  }

  all = List.filled_by(descriptions.size, at => Size(at))
  search(descriptions, all, all)
}

// Up to this length, finding a gap in a run costs more than it saves.
const short_run = 16

// Looks for the earliest of a run that overlaps a later one among the candidates. Both are lists of
// positions, in ascending order.
//
// Comparing every pair would take many minutes for a large split. But if a run is close together,
// most candidates are outside its hull. One that isn't is divided into parts that are.
fn search(descriptions: [Description], run: [Size], candidates: [Size]) -> (Size, Size)? {
  proved require every description in descriptions {
    description.terms.size == descriptions[0].terms.size
  }

  spec are_in_order = is_ascending(run) and is_ascending(candidates)

  decreases run.size
  claim terminates
  claim if result is some((first, second)) {
    run.has(first)
      and candidates.has(second)
      and first < second < descriptions.size
      and overlap(descriptions[first], descriptions[second])
  }

  claim if are_in_order { is_no_later(result, descriptions, run, candidates) }

  start = try run.first()
  hulls = hulls_of(descriptions, run)
  near = candidates.filter(other => other > start and meets_all(hulls, descriptions[other]))
  nearest = try near.first()
  if run.size == 1 { return (start, nearest) }

  // Groups in the order of the cuts are usually close together already, and halving costs nothing.
  if run.size <= short_run or near.size <= 2 * run.size {
    middle = run.size / 2

    // allow(deep-input): a run is halved or else divided by `parts_of`, so calls don't go deep.
    return search(descriptions, run[..middle], near) else search(descriptions, run[middle..], near)
  }

  var earliest: (Size, Size)? = none
  parts = parts_of(descriptions, run)
  for done, part in parts {
    invariant if earliest is some((first, _)) {
      any searched in parts[..done] { searched.has(first) }
    }

    invariant if are_in_order {
      every searched in parts[..done] { is_no_later(earliest, descriptions, searched, near) }
    }

    earlier = part.filter(at => if earliest is some((first, _)) { at < first } else { true })
    prove if are_in_order { is_ascending(earlier) and is_ascending(near) }

    earliest = search(descriptions, earlier, near) else earliest
    prove if are_in_order { is_no_later(earliest, descriptions, part, near) }
  }

  earliest
}

// If any of a run overlaps a later candidate, a pair was found, and it doesn't come after theirs.
spec fn is_no_later(
  found: (Size, Size)?,
  descriptions: [Description],
  run: [Size],
  candidates: [Size],
) -> Bool {
  every first in run {
    every second in candidates {
      if first < second < descriptions.size and overlap(descriptions[first], descriptions[second]) {
        found is some(pair) and pair <= (first, second)
      }
    }
  }
}

fn meets_all(hulls: [Hull], description: Description) -> Bool {
  every at, hull in hulls { hull.meets(description.terms[at].extent) }
}

// On every key, the two have a number in common, or a category at each level that both speak of.
pub spec fn overlap(a: Description, b: Description) -> Bool {
  a.terms.size == b.terms.size
    and every at, term in a.terms { meet(term.extent, b.terms[at].extent) }
}

pub spec fn have_overlap(descriptions: [Description]) -> Bool {
  any j in 0..descriptions.size {
    any i in 0..j { overlap(descriptions[i], descriptions[j]) }
  }
}

pub proof fn order_is_ignored(descriptions: [Description], shuffled: [Description]) {
  claim if is_permutation(descriptions, shuffled) {
    have_overlap(descriptions) == have_overlap(shuffled)
  }

  prove every a: Description {
    every b: Description { overlap(a, b) == overlap(b, a) }
  }
}

pub proof fn shared_values_overlap(descriptions: [Description]) {
  claim every a in descriptions {
    every b in descriptions {
      every values: List<Value> {
        if has_values(a, values) and has_values(b, values) { overlap(a, b) }
      }
    }
  }
}
