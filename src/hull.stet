// One quick test that rules out all of several extents.
import ./description { Description, Extent, Value, covers }

// Surrounds several extents of one key, and is exact for just one. `levels` has their categories
// at each level that they all speak of.
pub type Hull { low: Int, high: Int, levels: List<Set<Text>> }

// `run` has the positions of the descriptions to surround.
pub fn Hull.new(descriptions: [Description], run: [Size], term_at: Size) -> Hull {
  claim every at in run {
    at < descriptions.size
      and term_at < descriptions[at].terms.size
      and result.surrounds(descriptions[at].terms[term_at].extent)
  }

  claim if run.size == 1 { result.is_just(descriptions[run[0]].terms[term_at].extent) }

  first = descriptions[run[0]].terms[term_at].extent
  var hull = Hull {
    low: low_of(first),
    high: high_of(first),
    levels: List.filled(depth_of(first), Set<Text>()),
  }

  for at in run { hull.widen(descriptions[at].terms[term_at].extent) }
  hull
}

fn Hull.widen(edit self, extent: Extent) {
  claim @surrounds(extent)
  claim every other: Extent {
    if (old self).surrounds(other) { @surrounds(other) }
  }

  claim if (old self).is_just(extent) { @is_just(extent) }

  @low = min(@low, low_of(extent))
  @high = max(@high, high_of(extent))
  @levels.truncate(depth_of(extent))
  for level in 0..@levels.size { @levels[level].extend(categories_at(level, extent)) }
}

pub fn Hull.meets(self, extent: Extent) -> Bool {
  claim every other: Extent {
    if @surrounds(other) and meet(other, extent) { result }
  }

  claim every other: Extent {
    if @is_just(other) and result { meet(other, extent) }
  }

  @low <= high_of(extent)
    and low_of(extent) <= @high
    and every level in 0..min(@levels.size, depth_of(extent)) {
      categories_at(level, extent).any(category => @levels[level].has(category))
    }
}

pub fn Hull.has(self, value: Value) -> Bool {
  claim every extent: Extent {
    if @surrounds(extent) and covers(extent, value) { result }
  }

  claim every extent: Extent {
    if @is_just(extent) and is_value_for(value, extent) and result { covers(extent, value) }
  }

  match value {
    :number(number) => @low <= number <= @high
    :category(category) => @levels.all(level => level.has(category))
    :path(path) => every at, level in @levels {
      path.get(at) is some(category) and level.has(category)
    }
  }
}

// An extent puts no limit on what it doesn't speak of, so categories have the widest range.
pub fn low_of(extent: Extent) -> Int {
  if extent is :range(low, _) | :bands(some(low), _) { low } else { Int.min_value() }
}

pub fn high_of(extent: Extent) -> Int {
  if extent is :range(_, high) | :bands(_, some(high)) { high } else { Int.max_value() }
}

// The number of levels at which an extent names categories.
pub fn depth_of(extent: Extent) -> Size {
  match extent {
    :range(_, _) | :bands(_, _) => 0
    :one_of(_) => 1
    :branch(branch) => branch.parents.size + 1
  }
}

pub fn categories_at(level: Size, extent: Extent) -> [Text] {
  match extent {
    :range(_, _) | :bands(_, _) => []
    :one_of(categories) => categories
    :branch(branch) if level < branch.parents.size => branch.parents[level..level + 1]
    :branch(branch) => branch.categories
  }
}

pub spec fn meet(a: Extent, b: Extent) -> Bool {
  low_of(a) <= high_of(b)
    and low_of(b) <= high_of(a)
    and every level in 0..min(depth_of(a), depth_of(b)) {
      any category in categories_at(level, a) { categories_at(level, b).has(category) }
    }
}

pub spec fn is_value_for(value: Value, extent: Extent) -> Bool {
  match extent {
    :range(_, _) | :bands(_, _) => value is :number(_)
    :one_of(_) => value is :category(_)
    :branch(branch) => value is :path(path) and path.size == branch.level_count
  }
}

pub spec fn Hull.surrounds(self, extent: Extent) -> Bool {
  @low <= low_of(extent)
    and high_of(extent) <= @high
    and @levels.size <= depth_of(extent)
    and every at, level in @levels {
      every category in categories_at(at, extent) { level.has(category) }
    }
}

// It has nothing that the extent doesn't.
pub spec fn Hull.is_just(self, extent: Extent) -> Bool {
  @low == low_of(extent)
    and @high == high_of(extent)
    and @levels.size == depth_of(extent)
    and every at, level in @levels {
      every category: Text {
        if level.has(category) { categories_at(at, extent).has(category) }
      }
    }
}
