// Finds two descriptions that one record could fit. A split never makes those, but labels can.
import ./description { Description, Extent, Value, covers }

// Returns the earliest description that overlaps another, and the earliest that it overlaps.
pub fn first_overlap(descriptions: [Description]) -> (Size, Size)? {
  require every description in descriptions { description.terms.size == descriptions[0].terms.size }
  claim if result is some((first, second)) {
    first < second < descriptions.size and overlap(descriptions[first], descriptions[second])
  }

  claim if result is none {
    every second in 0..descriptions.size {
      every first in 0..second { not overlap(descriptions[first], descriptions[second]) }
    }
  }

  if descriptions.is_empty() { return none }
  search(descriptions, 0, descriptions.size, List.filled_by(descriptions.size, at => Size(at)))
}

// Looks for one of `start..end` that overlaps a later one among the candidates.
//
// Comparing every pair would take many minutes for a large split. But groups come in the order of
// the cuts, so a run of them is close together, and most candidates are outside its hull.
fn search(
  descriptions: [Description],
  start: Size,
  end: Size,
  candidates: [Size],
) -> (Size, Size)? {
  require start < end <= descriptions.size
  proved require every description in descriptions {
    description.terms.size == descriptions[0].terms.size
  }

  decreases end - start
  claim terminates
  claim if result is some((first, second)) {
    first < second
      and candidates.has(second)
      and second < descriptions.size
      and overlap(descriptions[first], descriptions[second])
  }

  claim if result is none {
    every first in start..end {
      every second in candidates {
        if first < second < descriptions.size {
          not overlap(descriptions[first], descriptions[second])
        }
      }
    }
  }

  run = descriptions[start..end]
  hulls = List.filled_by(run[0].terms.size, at => Hull(run, at))
  near = candidates.filter(other => other > start and meets_all(hulls, descriptions[other]))
  nearest = try near.first()
  if end - start == 1 { return (start, nearest) }

  middle = start + (end - start) / 2
  search(descriptions, start, middle, near) else search(descriptions, middle, end, near)
}

fn meets_all(hulls: [Hull], description: Description) -> Bool {
  every at, hull in hulls { hull.meets(description.terms[at].extent) }
}

// Surrounds several extents of one key, and is exact for just one. `levels` has their categories
// at each level that they all speak of.
type Hull { low: Int, high: Int, levels: List<Set<Text>> }

fn Hull.new(descriptions: [Description], term_at: Size) -> Hull {
  claim every description in descriptions {
    term_at < description.terms.size and result.surrounds(description.terms[term_at].extent)
  }

  claim if descriptions.size == 1 { result.is_just(descriptions[0].terms[term_at].extent) }

  first = descriptions[0].terms[term_at].extent
  var hull = Hull {
    low: low_of(first),
    high: high_of(first),
    levels: List.filled(depth_of(first), Set<Text>()),
  }

  for description in descriptions { hull.widen(description.terms[term_at].extent) }
  hull
}

fn Hull.widen(edit self, extent: Extent) {
  claim @surrounds(extent)
  claim every other: Extent {
    if (old self).surrounds(other) { @surrounds(other) }
  }

  claim if (old self).is_just(extent) { @is_just(extent) }

  @low = min(@low, low_of(extent))
  @high = max(@high, high_of(extent))
  @levels.truncate(depth_of(extent))
  for level in 0..@levels.size { @levels[level].extend(categories_at(level, extent)) }
}

fn Hull.meets(self, extent: Extent) -> Bool {
  claim every other: Extent {
    if @surrounds(other) and meet(other, extent) { result }
  }

  claim every other: Extent {
    if @is_just(other) and result { meet(other, extent) }
  }

  @low <= high_of(extent)
    and low_of(extent) <= @high
    and every level in 0..min(@levels.size, depth_of(extent)) {
      categories_at(level, extent).any(category => @levels[level].has(category))
    }
}

// An extent puts no limit on what it doesn't speak of, so categories have the widest range.
fn low_of(extent: Extent) -> Int {
  if extent is :range(low, _) | :bands(some(low), _) { low } else { Int.min_value() }
}

fn high_of(extent: Extent) -> Int {
  if extent is :range(_, high) | :bands(_, some(high)) { high } else { Int.max_value() }
}

// The number of levels at which an extent names categories.
fn depth_of(extent: Extent) -> Size {
  match extent {
    :range(_, _) | :bands(_, _) => 0
    :one_of(_) => 1
    :branch(branch) => branch.parents.size + 1
  }
}

fn categories_at(level: Size, extent: Extent) -> [Text] {
  match extent {
    :range(_, _) | :bands(_, _) => []
    :one_of(categories) => categories
    :branch(branch) if level < branch.parents.size => branch.parents[level..level + 1]
    :branch(branch) => branch.categories
  }
}

// On every key, the two have a number in common, or a category at each level that both speak of.
pub spec fn overlap(a: Description, b: Description) -> Bool {
  a.terms.size == b.terms.size
    and every at, term in a.terms { meet(term.extent, b.terms[at].extent) }
}

spec fn meet(a: Extent, b: Extent) -> Bool {
  low_of(a) <= high_of(b)
    and low_of(b) <= high_of(a)
    and every level in 0..min(depth_of(a), depth_of(b)) {
      any category in categories_at(level, a) { categories_at(level, b).has(category) }
    }
}

spec fn Hull.surrounds(self, extent: Extent) -> Bool {
  @low <= low_of(extent)
    and high_of(extent) <= @high
    and @levels.size <= depth_of(extent)
    and every at, level in @levels {
      every category in categories_at(at, extent) { level.has(category) }
    }
}

// It has nothing that the extent doesn't.
spec fn Hull.is_just(self, extent: Extent) -> Bool {
  @low == low_of(extent)
    and @high == high_of(extent)
    and @levels.size == depth_of(extent)
    and every at, level in @levels {
      every category: Text {
        if level.has(category) { categories_at(at, extent).has(category) }
      }
    }
}

pub spec fn has_values(description: Description, values: [Value]) -> Bool {
  description.terms.size == values.size
    and every at, term in description.terms { covers(term.extent, values[at]) }
}

pub proof fn shared_values_overlap(descriptions: [Description]) {
  claim every a in descriptions {
    every b in descriptions {
      every values: List<Value> {
        if has_values(a, values) and has_values(b, values) { overlap(a, b) }
      }
    }
  }
}
