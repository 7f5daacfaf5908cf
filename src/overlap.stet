// Finds two descriptions that one record could fit. A split never makes those, but labels can.
import ./description { Description, Extent }

// Returns the earliest description that overlaps another, and the earliest that it overlaps.
pub fn first_overlap(descriptions: [Description]) -> (Size, Size)? {
  if descriptions.is_empty() { return none }
  search(descriptions, 0, descriptions.size, List.filled_by(descriptions.size, at => Size(at)))
}

// Looks for one of `start..end` that overlaps a later one among the candidates.
//
// Comparing every pair would take many minutes for a large split. But groups come in the order of
// the cuts, so a run of them is close together, and most candidates are outside its hull.
fn search(
  descriptions: [Description],
  start: Size,
  end: Size,
  candidates: [Size],
) -> (Size, Size)? {
  require start < end <= descriptions.size

  var near = candidates.filter(other => other > start)
  for at in 0..descriptions[start].terms.size {
    hull = Hull(descriptions[start..end], at)
    near.retain(other => hull.meets(descriptions[other].terms[at].extent))
  }

  nearest = try near.first()
  if end - start == 1 { return (start, nearest) }

  middle = start + (end - start) / 2
  search(descriptions, start, middle, near) else search(descriptions, middle, end, near)
}

// Surrounds several extents of one key, and is exact for just one. `levels` has their categories
// at each level that they all speak of.
type Hull { low: Int, high: Int, levels: List<Set<Text>> }

fn Hull.new(descriptions: [Description], term_at: Size) -> Hull {
  first = descriptions[0].terms[term_at].extent
  var hull = Hull {
    low: low_of(first),
    high: high_of(first),
    levels: List.filled(depth_of(first), Set<Text>()),
  }

  for description in descriptions { hull.widen(description.terms[term_at].extent) }
  hull
}

fn Hull.widen(edit self, extent: Extent) {
  @low = min(@low, low_of(extent))
  @high = max(@high, high_of(extent))
  @levels.truncate(depth_of(extent))
  for level in 0..@levels.size { @levels[level].extend(categories_at(level, extent)) }
}

fn Hull.meets(self, extent: Extent) -> Bool {
  @low <= high_of(extent)
    and low_of(extent) <= @high
    and every level in 0..min(@levels.size, depth_of(extent)) {
      categories_at(level, extent).any(category => @levels[level].has(category))
    }
}

// An extent puts no limit on what it doesn't speak of, so categories have the widest range.
fn low_of(extent: Extent) -> Int {
  if extent is :range(low, _) | :bands(some(low), _) { low } else { Int.min_value() }
}

fn high_of(extent: Extent) -> Int {
  if extent is :range(_, high) | :bands(_, some(high)) { high } else { Int.max_value() }
}

// The number of levels at which an extent names categories.
fn depth_of(extent: Extent) -> Size {
  match extent {
    :range(_, _) | :bands(_, _) => 0
    :one_of(_) => 1
    :branch(branch) => branch.parents.size + 1
  }
}

fn categories_at(level: Size, extent: Extent) -> [Text] {
  match extent {
    :range(_, _) | :bands(_, _) => []
    :one_of(categories) => categories
    :branch(branch) if level < branch.parents.size => branch.parents[level..level + 1]
    :branch(branch) => branch.categories
  }
}
