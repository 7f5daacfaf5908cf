// Finds two descriptions that one record could fit. A split never makes those, but labels can.
import ./description { Description, Value, covers }
import ./hull { Hull, meet }

// Returns the earliest description that overlaps another, and the earliest that it overlaps.
pub fn first_overlap(descriptions: [Description]) -> (Size, Size)? {
  require every description in descriptions { description.terms.size == descriptions[0].terms.size }
  claim if result is some((first, second)) {
    first < second < descriptions.size and overlap(descriptions[first], descriptions[second])
  }

  claim every second in 0..descriptions.size {
    every first in 0..second {
      if overlap(descriptions[first], descriptions[second]) {
        result is some(found) and found <= (first, second)
      }
    }
  }

  all = List.filled_by(descriptions.size, at => Size(at))
  search(descriptions, all, all)
}

// Looks for the earliest of a run that overlaps a later one among the candidates. Both are lists of
// positions, in ascending order.
//
// Comparing every pair would take many minutes for a large split. But groups come in the order of
// the cuts, so a run of them is close together, and most candidates are outside its hull.
fn search(descriptions: [Description], run: [Size], candidates: [Size]) -> (Size, Size)? {
  proved require every description in descriptions {
    description.terms.size == descriptions[0].terms.size
  }

  decreases run.size
  claim terminates
  claim if result is some((first, second)) {
    run.has(first)
      and candidates.has(second)
      and first < second < descriptions.size
      and overlap(descriptions[first], descriptions[second])
  }

  claim if is_ascending(run) and is_ascending(candidates) {
    every first in run {
      every second in candidates {
        if first < second < descriptions.size
            and overlap(descriptions[first], descriptions[second]) {
          result is some(found) and found <= (first, second)
        }
      }
    }
  }

  start = try run.first()
  hulls = List.filled_by(descriptions[start].terms.size, at => Hull(descriptions, run, at))
  near = candidates.filter(other => other > start and meets_all(hulls, descriptions[other]))
  nearest = try near.first()
  if run.size == 1 { return (start, nearest) }

  middle = run.size / 2
  search(descriptions, run[..middle], near) else search(descriptions, run[middle..], near)
}

spec fn is_ascending(positions: [Size]) -> Bool {
  every j in 0..positions.size {
    every i in 0..j { positions[i] < positions[j] }
  }
}

fn meets_all(hulls: [Hull], description: Description) -> Bool {
  every at, hull in hulls { hull.meets(description.terms[at].extent) }
}

// On every key, the two have a number in common, or a category at each level that both speak of.
pub spec fn overlap(a: Description, b: Description) -> Bool {
  a.terms.size == b.terms.size
    and every at, term in a.terms { meet(term.extent, b.terms[at].extent) }
}

pub spec fn has_values(description: Description, values: [Value]) -> Bool {
  description.terms.size == values.size
    and every at, term in description.terms { covers(term.extent, values[at]) }
}

pub proof fn shared_values_overlap(descriptions: [Description]) {
  claim every a in descriptions {
    every b in descriptions {
      every values: List<Value> {
        if has_values(a, values) and has_values(b, values) { overlap(a, b) }
      }
    }
  }
}
