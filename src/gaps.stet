// Divides descriptions into parts that lie apart, whatever order they're in. How they're divided
// only affects how long a search takes, so long as each is in some part.
import graph { UnionFind }
import ./description { Description, categories_at, depth_of, high_of, low_of }

// Each part leaves out at least one in this many of its run, and usually about half. So the depth
// of a search that divides the parts again only grows as the logarithm of the run's size.
const shrink_divisor = 32

// Divides a run of positions at the gap that separates the most pairs, into those below it, those
// above it, and those that lie across it. A split's descriptions always have a gap with none across
// it, where the split cut them, unless shared labels have closed it.
//
// Each part keeps the run's order, and the part with the run's first position comes first.
pub fn parts_of(descriptions: [Description], run: [Size]) -> List<List<Size>> {
  require run.size >= 2
  claim terminates
  claim every part in result {
    part.size < run.size and every at in part { run.has(at) }
  }

  claim every part in result { (run.size - part.size) * shrink_divisor >= run.size }
  claim every at in run {
    any part in result { part.has(at) }
  }

  claim if is_ascending(run) {
    every part in result { is_ascending(part) }
  }

  sides = sides_of(descriptions, run)
  parts = run.group_by(at => sides[at]).values()

  if parts.all(part => (run.size - part.size) * shrink_divisor >= run.size) { return parts }
  [copy run[..run.size / 2], copy run[run.size / 2..]]
}

pub spec fn is_ascending(positions: [Size]) -> Bool {
  every j in 0..positions.size {
    every i in 0..j { positions[i] < positions[j] }
  }
}

type Side = below | above | across

// Where a description lies on one key, or on one level of a nested key. Both ends are included.
data Interval { low: Int, high: Int }

// `below` intervals end at `edge` or before it, and `above` intervals start after it.
data Gap { edge: Int = 0, below: Int = 0, above: Int = 0 }

fn Gap.pair_count(self) -> Int { @below * @above }

fn Gap.side_of(self, interval: Interval) -> Side {
  if interval.high <= @edge { :below } else if interval.low > @edge { :above } else { :across }
}

fn sides_of(descriptions: [Description], run: [Size]) -> Map<Size, Side> {
  var best = Gap {}, best_intervals = List.filled(run.size, Interval { low: 0, high: 0 })
  for term_at in 0..descriptions[run[0]].terms.size {
    var depth = 0
    for at in run {
      depth = max(depth, depth_of(descriptions[at].terms[term_at].extent))
    }

    for level in 0..max(depth, 1) {
      intervals = if depth == 0 {
        number_intervals(descriptions, run, term_at)
      } else {
        category_intervals(descriptions, run, term_at, level)
      }

      gap = best_gap(intervals)
      if gap.pair_count() > best.pair_count() {
        best = gap
        best_intervals = intervals
      }
    }

    // The other keys couldn't do much better.
    if best.below + best.above == run.size and min(best.below, best.above) * 4 >= run.size { break }
  }

  var sides = Map<Size, Side>()
  for place, at in run { sides[at] = best.side_of(best_intervals[place]) }
  sides
}

// It goes by the order of the numbers alone, so it doesn't matter how they're spread.
fn best_gap(intervals: [Interval]) -> Gap {
  var lows = intervals.map(interval => interval.low)
  var highs = intervals.map(interval => interval.high)
  lows.sort_by_int(low => low)
  highs.sort_by_int(high => high)

  var best = Gap {}, started = 0
  for at, edge in highs {
    while started < lows.size and lows[started] <= edge { started += 1 }
    gap = Gap { edge, below: at + 1, above: lows.size - started }
    if gap.pair_count() > best.pair_count() { best = gap }
  }

  best
}

fn number_intervals(descriptions: [Description], run: [Size], term_at: Size) -> List<Interval> {
  run.map(at => {
    extent = descriptions[at].terms[term_at].extent
    Interval { low: low_of(extent), high: high_of(extent) }
  })
}

// Categories have no order, so this numbers them. Those that a description lists together are
// linked, and each set of linked categories gets a stretch of numbers to itself.
fn category_intervals(
  descriptions: [Description],
  run: [Size],
  term_at: Size,
  level: Size,
) -> List<Interval> {
  var ids = Map<Str, Size>(), links = UnionFind.new()
  id_intervals = run.map(at => {
    extent = descriptions[at].terms[term_at].extent
    if level >= depth_of(extent) { return none }

    var interval: Interval? = none
    for category in categories_at(level, extent) {
      id = ids.get_or_insert(category, ids.size)
      so_far = interval else Interval { low: id, high: id }
      _ = links.union(so_far.low, id)
      interval = Interval { low: min(so_far.low, id), high: max(so_far.high, id) }
    }

    interval
  })

  id_intervals.map(id_interval => {
    // One that names no category at this level lies across every gap.
    interval = id_interval else return Interval { low: Int.min_value(), high: Int.max_value() }
    offset = links.find(interval.low) * ids.size
    Interval { low: offset + interval.low, high: offset + interval.high }
  })
}
