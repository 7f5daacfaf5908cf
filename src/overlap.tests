// Checks the search against one that compares every pair, on descriptions in no useful order. There
// are enough of them for it to look for gaps between them.
import random { Rng }
import ./description { Branch, Extent, Term, high_of, low_of }

type DescriptionCount = Int where 0 <= it <= 150

// The more values there are, the fewer descriptions overlap.
fn any_categories(value_count: Int, edit rng: Rng) -> List<Text> {
  List.filled_by([0, 1, 1, 1, 1, 2, 2, 3][rng.below(8)], _ => "{rng.below(value_count)}")
}

fn any_extent(kind: Int, value_count: Int, edit rng: Rng) -> Extent {
  low = rng.below(value_count)
  high = low + if rng.below(20) == 0 { rng.below(value_count) } else { rng.below(3) }
  match kind {
    0 => :range(low, high)
    1 => :bands(
      if rng.below(30) == 0 { none } else { low },
      if rng.below(30) == 0 { none } else { high },
    )
    2 => :one_of(any_categories(value_count, edit rng))
    else => :branch(Branch {
      parents: List.filled_by(rng.below(3), _ => "{rng.below(3)}"),
      categories: any_categories(value_count, edit rng),
      level_count: 3,
    })
  }
}

fn any_descriptions(seed: u64, count: DescriptionCount) -> List<Description> {
  var rng = random.new(seed)
  kinds = List.filled_by(1 + rng.below(3), _ => rng.below(4))
  value_count = [10, 100, 1000, 100_000][rng.below(4)]
  List.filled_by(count, _ => Description {
    terms: kinds.map(kind => Term { key: "", extent: any_extent(kind, value_count, edit rng) }),
  })
}

fn share_a_category(a: [Text], b: [Text]) -> Bool { a.any(category => b.has(category)) }

fn levels_of(branch: Branch) -> List<List<Text>> {
  branch.parents.map(parent => List.filled(1, parent)) + [branch.categories]
}

fn plain_meet(a: Extent, b: Extent) -> Bool {
  match (a, b) {
    (:one_of(these), :one_of(those)) => share_a_category(these, those)
    (:branch(this), :branch(that)) => {
      (these, those) = (levels_of(this), levels_of(that))
      every at in 0..min(these.size, those.size) { share_a_category(these[at], those[at]) }
    }
    else => max(low_of(a), low_of(b)) <= min(high_of(a), high_of(b))
  }
}

fn plain_first_overlap(descriptions: [Description]) -> (Size, Size)? {
  for first, a in descriptions {
    for second in first + 1..descriptions.size {
      b = descriptions[second]
      if every at, term in a.terms { plain_meet(term.extent, b.terms[at].extent) } {
        return (first, second)
      }
    }
  }

  none
}

test "the first overlap is the one that comparing every pair finds" (
  seed: u64,
  count: DescriptionCount,
) {
  descriptions = any_descriptions(seed, count)
  expect first_overlap(descriptions) == plain_first_overlap(descriptions)
}

test "generated descriptions often have no overlap, and often only a late one" {
  var apart = 0, late = 0
  for seed in 0..200 {
    descriptions = any_descriptions(u64(seed), 100)
    found = first_overlap(descriptions)
    expect found == plain_first_overlap(descriptions)
    if found is some((first, _)) { late += Int(first >= 10) } else { apart += 1 }
  }

  expect apart >= 20 and late >= 20
}
