// Draws large surveys of many shapes. Whatever their keys, numbers and labels are, and whatever
// order their groups are in, labelling should be quick, and give each group the same answer. So
// should finding each item's group, whether there are a few large groups or many small ones.
import mondrian { Group, Key, Label }
import random { Rng }
import ./timing { timed_fits, timed_labelling }

// No two of a survey's items have the same code or number.
data Item { code: Int, number: Int, other: Int, tag: Int }

fn code(item: Item) -> Text { "C{item.code}" }
fn region(item: Item) -> Text { "R{item.code % region_count}" }
fn number(item: Item) -> Int { item.number }
fn other(item: Item) -> Int { item.other }
fn tag(item: Item) -> Text { "T{item.tag}" }

const survey_count = 12
const item_count = 60_000
const region_count = 7

// This is several times what the hardest of them needs.
const most_time = 5s

type Spread = even | outlier | skewed | clustered

fn numbers(spread: Spread, edit rng: Rng) -> List<Int> {
  var drawn = List.filled_by(item_count, rank => match spread {
    :even => rank
    :outlier => if rank == 0 { Int.max_value() } else { rank }
    :skewed => Int.max_value() / (rank + 1)
    :clustered => rank % 5 * 1_000_000_000_000 + rank
  })

  rng.shuffle(edit drawn)
  drawn
}

data Survey {
  title: Text,
  items: List<Item>,
  keys: List<Key<Item>>,
  groups: List<Group>,
  labels: List<Label>,
}

fn draw_survey(spread: Spread, edit rng: Rng) -> Survey {
  firsts = numbers(spread, edit rng)
  others = numbers(spread, edit rng)
  tag_count = [3, 300, item_count][rng.below(3)]
  items = List.filled_by(item_count, at => Item {
    code: at,
    number: firsts[at],
    other: others[at],
    tag: rng.below(tag_count),
  })

  is_nested = rng.below(2) == 0
  var keys = List<Key<Item>>()
  keys.push(
    if is_nested {
      mondrian.nested("code", [region, code])
    } else {
      mondrian.categorical("code", code)
    }
  )

  keys.push(mondrian.ordered("number", number))
  if rng.below(2) == 0 { keys.push(mondrian.banded("other", other, others[..1000])) }
  if rng.below(2) == 0 { keys.push(mondrian.categorical("tag", tag)) }
  rng.shuffle(edit keys)

  label_count = [1, 3, item_count][rng.below(3)]
  labels = items.map(item => Label {
    key: "code",
    parents: if is_nested { [region(item)] } else { [] },
    category: code(item),
    text: "Label {item.code % label_count}",
  })

  // Shared labels can only clash in groups of more than one.
  min_size = 1 + Int(rng.below(3) == 0)
  Survey {
    title: "{spread} {keys.map(key => key.name).join(", ")}, with {label_count} labels",
    items,
    keys,
    groups: mondrian.split(items, keys, min_size),
    labels,
  }
}

fn Survey.check_labelling(self, edit rng: Rng) {
  unsorted = timed_labelling(@title, @groups, @labels, most_time)

  var order = List.filled_by(@groups.size, at => at)
  rng.shuffle(edit order)
  shuffled = timed_labelling("  shuffled", order.map(at => @groups[at]), @labels, most_time)
  is_same = match unsorted {
    :lines(lines) => shuffled == :lines(order.map(at => lines[at]))
    :refused(_) => shuffled is :refused(_)
  }

  if not is_same { panic("the order of the groups changed the answer") }
}

fn Survey.check_fits(self, edit rng: Rng) {
  large = mondrian.split(@items, @keys, min_size: item_count / 8)
  _ = timed_fits("  large groups", @items, @keys, large, most_time)

  var small = copy @groups
  rng.shuffle(edit small)
  _ = timed_fits("  small groups", @items, @keys, small, most_time)
}

fn main() {
  var rng = random.new(1)
  for at in 0..survey_count {
    survey = draw_survey(Spread.all[at % Spread.all.size], edit rng)
    survey.check_labelling(edit rng)
    survey.check_fits(edit rng)
  }
}
