// Chooses where to cut a group on an ordered key.
import ./minimums { Minimums, Obstacle }

// Returns the greatest number on the lower side of the acceptable cut whose sides are closest in
// size. Of two that are as close, it's the lower cut.
pub fn threshold(numbers: [Int], members: [Size], minimums: Minimums) -> Int fails Obstacle {
  var line = copy members
  line.sort_by_int(member => numbers[member])

  // A cut is how many members are below it. It can only fall between two different numbers.
  var cuts = List<Size>()
  for cut in 1..line.size {
    if numbers[line[cut - 1]] < numbers[line[cut]] { cuts.push(cut) }
  }

  if cuts.is_empty() { fail :one_value }

  cuts.retain(cut => cut >= minimums.size and line.size - cut >= minimums.size)
  if cuts.is_empty() { fail :too_small }

  least_below = count_until_varied(line, minimums) else fail :too_alike
  least_above = count_until_varied(line.reversed(), minimums) else fail :too_alike
  cuts.retain(cut => cut >= least_below and line.size - cut >= least_above)

  best = cuts.min_by(cut => (2 * cut - line.size).abs()) else fail :too_alike
  numbers[line[best - 1]]
}

// How many members it takes, from the front of the line, to have enough different answers.
fn count_until_varied(line: [Size], minimums: Minimums) -> Size? {
  var seen = Set<Text>()
  for at, member in line {
    seen.add(minimums.answers[member])
    if seen.size >= minimums.variety { return at + 1 }
  }

  none
}
