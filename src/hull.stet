// One quick test that rules out all of several extents.
import ./description {
  Description, Extent, Value, categories_at, covers, depth_of, high_of, is_value_for, low_of, meet,
}

// Surrounds several extents of one key, and is exact for just one. `levels` has their categories
// at each level that they all speak of.
pub type Hull { low: Int, high: Int, levels: List<Set<Text>> }

// Returns a hull for each term. `run` has the positions of the descriptions to surround.
pub fn hulls_of(descriptions: [Description], run: [Size]) -> List<Hull> {
  List.filled_by(descriptions[run[0]].terms.size, at => Hull(descriptions, run, at))
}

fn Hull.new(descriptions: [Description], run: [Size], term_at: Size) -> Hull {
  claim every at in run {
    at < descriptions.size
      and term_at < descriptions[at].terms.size
      and result.surrounds(descriptions[at].terms[term_at].extent)
  }

  claim if run.size == 1 { result.is_just(descriptions[run[0]].terms[term_at].extent) }

  first = descriptions[run[0]].terms[term_at].extent
  var hull = Hull {
    low: low_of(first),
    high: high_of(first),
    levels: List.filled(depth_of(first), Set<Text>()),
  }

  for at in run { hull.widen(descriptions[at].terms[term_at].extent) }
  hull
}

fn Hull.widen(edit self, extent: Extent) {
  claim @surrounds(extent)
  claim every other: Extent {
    if (old self).surrounds(other) { @surrounds(other) }
  }

  claim if (old self).is_just(extent) { @is_just(extent) }

  @low = min(@low, low_of(extent))
  @high = max(@high, high_of(extent))
  @levels.truncate(depth_of(extent))
  for level in 0..@levels.size { @levels[level].extend(categories_at(level, extent)) }
}

pub fn Hull.meets(self, extent: Extent) -> Bool {
  claim every other: Extent {
    if @surrounds(other) and meet(other, extent) { result }
  }

  claim every other: Extent {
    if @is_just(other) and result { meet(other, extent) }
  }

  @low <= high_of(extent)
    and low_of(extent) <= @high
    and every level in 0..min(@levels.size, depth_of(extent)) {
      categories_at(level, extent).any(category => @levels[level].has(category))
    }
}

pub fn Hull.has(self, value: Value) -> Bool {
  claim every extent: Extent {
    if @surrounds(extent) and covers(extent, value) { result }
  }

  claim every extent: Extent {
    if @is_just(extent) and is_value_for(value, extent) and result { covers(extent, value) }
  }

  match value {
    :number(number) => @low <= number <= @high
    :category(category) => @levels.all(level => level.has(category))
    :path(path) => every at, level in @levels {
      path.get(at) is some(category) and level.has(category)
    }
  }
}

pub spec fn Hull.surrounds(self, extent: Extent) -> Bool {
  @low <= low_of(extent)
    and high_of(extent) <= @high
    and @levels.size <= depth_of(extent)
    and every at, level in @levels {
      every category in categories_at(at, extent) { level.has(category) }
    }
}

// It has nothing that the extent doesn't.
pub spec fn Hull.is_just(self, extent: Extent) -> Bool {
  @low == low_of(extent)
    and @high == high_of(extent)
    and @levels.size == depth_of(extent)
    and every at, level in @levels {
      every category: Text {
        if level.has(category) { categories_at(at, extent).has(category) }
      }
    }
}
