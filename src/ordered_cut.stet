// Chooses where to cut a group on an ordered key.
part proofs/ordered_cut

import ./column { Column }
import ./cut as cutting { Cut, has_one_value, is_true_obstacle }
import ./minimums { Minimums, is_given, more_members_lose_no_variety, variety_of }
import ./obstacle { Obstacle }

// Returns the greatest number on the lower side of the acceptable cut whose sides are closest in
// size. Of two that are as close, it's the lower cut.
pub fn threshold(numbers: [Int], members: [Size], minimums: Minimums) -> Int fails Obstacle {
  spec column = Column.numbers(numbers)
  proved require column.has_values_of(members) and minimums.has_answers_of(members)
  claim never panics
  claim if succeeds { Cut.up_to(result).is_acceptable(column, members, minimums) }
  claim if succeeds { Cut.up_to(result).is_most_even(column, members, minimums) }
  claim if fails obstacle { is_true_obstacle(obstacle, column, members, minimums) }

  var line = copy members
  line.sort_by_int(member => numbers[member])

  // A cut is how many members are below it. It can only fall between two different numbers.
  var cuts = List<Size>()
  for cut in 1..line.size {
    invariant every at in cuts { is_step(numbers, line, at) }
    invariant every at in 1..cut {
      if is_step(numbers, line, at) {
        any kept in cuts { kept == at }
      }
    }

    if numbers[line[cut - 1]] < numbers[line[cut]] { cuts.push(cut) }
  }

  prove is_lined_up(numbers, members, line)
  proof obstacles_show_in_the_steps(column, numbers, members, line, minimums)
  if cuts.is_empty() { fail :one_value }

  cuts.retain(cut => cut >= minimums.size and line.size - cut >= minimums.size)
  if cuts.is_empty() { fail :too_small }

  prove is_big_step(numbers, line, cuts[0], minimums)
  proof good_steps_need_variety(numbers, line, minimums)
  least_below = count_until_varied(line, minimums) else fail :too_alike
  least_above = count_until_varied(line.reversed(), minimums) else fail :too_alike
  proof good_steps_lie_between(least_below, least_above, numbers, line, minimums)
  cuts.retain(cut => cut >= least_below and line.size - cut >= least_above)

  // The cuts that are left are just the acceptable ones.
  prove every at in cuts { is_good_step(numbers, line, at, minimums) }
  prove every at in 1..line.size {
    if is_good_step(numbers, line, at, minimums) {
      any kept in cuts { kept == at }
    }
  }

  best = cuts.min_by(cut => (2 * cut - line.size).abs()) else fail :too_alike
  proof best_step_is_best_cut(best, column, numbers, members, line, minimums)
  numbers[line[best - 1]]
}

// How many members it takes, from the front of the line, to have enough different answers.
fn count_until_varied(line: [Size], minimums: Minimums) -> Size? {
  claim is_varied_from(result, line, minimums)

  var seen = Set<Text>()
  for at, member in line {
    invariant seen.size == variety_of(minimums.answers, line[..at]) and seen.size < minimums.variety
    invariant every answer: Text {
      seen.has(answer) == is_given(answer, minimums.answers, line[..at])
    }

    seen.add(minimums.answers[member])
    if seen.size >= minimums.variety { return at + 1 }
  }

  none
}
