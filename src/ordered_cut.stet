// Chooses where to cut a group on an ordered key.
part proofs/ordered_cut

import ./column { Column }
import ./cut as cutting { Cut, has_one_value, is_true }
import ./minimums { Minimums, Obstacle, is_given, more_members_lose_no_variety, variety_of }

// Returns the greatest number on the lower side of the acceptable cut whose sides are closest in
// size. Of two that are as close, it's the lower cut.
pub fn threshold(numbers: [Int], members: [Size], minimums: Minimums) -> Int fails Obstacle {
  spec column = Column.numbers(numbers)
  proved require column.has_values_of(members) and minimums.has_answers_of(members)
  claim never panics
  claim if succeeds { Cut.up_to(result).is_acceptable(column, members, minimums) }
  claim if succeeds {
    every other: Cut {
      if other.is_acceptable(column, members, minimums) {
        Cut.up_to(result).imbalance(column, members) <= other.imbalance(column, members)
      }
    }
  }

  claim if fails obstacle { is_true(obstacle, column, members, minimums) }

  var line = copy members
  line.sort_by_int(member => numbers[member])

  // A cut is how many members are below it. It can only fall between two different numbers.
  var cuts = List<Size>()
  for cut in 1..line.size {
    invariant every at in cuts { is_step(numbers, line, at) }
    invariant every at in 1..cut {
      if is_step(numbers, line, at) {
        any kept in cuts { kept == at }
      }
    }

    if numbers[line[cut - 1]] < numbers[line[cut]] { cuts.push(cut) }
  }

  proof obstacles_show_in_the_steps(column, numbers, members, line, minimums)
  if cuts.is_empty() { fail :one_value }

  cuts.retain(cut => cut >= minimums.size and line.size - cut >= minimums.size)
  if cuts.is_empty() { fail :too_small }

  prove is_big_step(numbers, line, cuts[0], minimums)
  proof variety_from_the_back(minimums.answers, line)
  least_below = count_until_varied(line, minimums) else fail :too_alike
  prove variety_of(minimums.answers, line[..line.size]) >= minimums.variety
  prove variety_of(minimums.answers, line[0..]) >= minimums.variety
  prove variety_of(minimums.answers, line.reversed()[..line.size]) >= minimums.variety
  least_above = count_until_varied(line.reversed(), minimums) else fail :too_alike
  cuts.retain(cut => cut >= least_below and line.size - cut >= least_above)
  prove every at in 1..line.size {
    if is_step(numbers, line, at)
        and minimums.are_met_by(line[..at])
        and minimums.are_met_by(line[at..]) {
      any kept in cuts { kept == at }
    }
  }

  best = cuts.min_by(cut => (2 * cut - line.size).abs()) else fail :too_alike
  proof steps_are_the_cuts(column, numbers, members, line, minimums)
  prove is_step(numbers, line, best)
  prove minimums.are_met_by(line[..best]) and minimums.are_met_by(line[best..])
  prove falls_at(:up_to(numbers[line[best - 1]]), best, line, column, members, minimums)
  numbers[line[best - 1]]
}

// How many members it takes, from the front of the line, to have enough different answers.
fn count_until_varied(line: [Size], minimums: Minimums) -> Size? {
  claim every count in 0..=line.size {
    (variety_of(minimums.answers, line[..count]) >= minimums.variety)
      == (result is some(least) and count >= least)
  }

  var seen = Set<Text>()
  for at, member in line {
    invariant seen.size == variety_of(minimums.answers, line[..at]) and seen.size < minimums.variety
    invariant every answer: Text {
      seen.has(answer) == is_given(answer, minimums.answers, line[..at])
    }

    seen.add(minimums.answers[member])
    if seen.size >= minimums.variety { return at + 1 }
  }

  none
}
