// Why it's enough to line the members up, and look at the places where their numbers go up.
part of ordered_cut

spec fn number_of(numbers: [Int], member: Int) -> Int { numbers.get(member) else 0 }

spec fn is_lined_up(numbers: [Int], members: [Size], line: [Size]) -> Bool {
  opaque

  is_permutation(line, members)
    and (every member in line { member < numbers.size })
    and every j in 0..line.size {
      every i in 0..j { number_of(numbers, line[i]) <= number_of(numbers, line[j]) }
    }
}

// The numbers go up at this place in the line.
spec fn is_step(numbers: [Int], line: [Size], at: Int) -> Bool {
  0 < at < line.size and number_of(numbers, line[at - 1]) < number_of(numbers, line[at])
}

spec fn is_big_step(numbers: [Int], line: [Size], at: Int, minimums: Minimums) -> Bool {
  is_step(numbers, line, at) and minimums.size <= at <= line.size - minimums.size
}

spec fn is_good_step(numbers: [Int], line: [Size], at: Int, minimums: Minimums) -> Bool {
  opaque

  is_step(numbers, line, at) and minimums.are_met_by(line[..at]) and minimums.are_met_by(line[at..])
}

// The front of the line has enough different answers just when it has at least this many members.
spec fn is_varied_from(least: Size?, line: [Size], minimums: Minimums) -> Bool {
  opaque

  every count in 0..=line.size {
    (variety_of(minimums.answers, line[..count]) >= minimums.variety)
      == (least is some(needed) and count >= needed)
  }
}

// The cut is as good as parting the line at this place.
spec fn falls_at(
  cut: Cut,
  at: Int,
  line: [Size],
  column: Column,
  members: [Size],
  minimums: Minimums,
) -> Bool {
  0 <= at <= line.size
    and cut.side(true, column, members).size == at
    and cut.side(false, column, members).size == line.size - at
    and cut.is_acceptable(column, members, minimums)
      == (minimums.are_met_by(line[..at]) and minimums.are_met_by(line[at..]))
}

proof fn obstacles_show_in_the_steps(
  column: Column,
  numbers: [Int],
  members: [Size],
  line: [Size],
  minimums: Minimums,
) {
  require column is :numbers(held) and held == numbers, is_lined_up(numbers, members, line)

  spec has_step = any at in 1..line.size { is_step(numbers, line, at) }
  spec has_big_step = any at in 1..line.size { is_big_step(numbers, line, at, minimums) }
  spec has_good_step = any at in 1..line.size { is_good_step(numbers, line, at, minimums) }
  claim if not has_step { is_true_obstacle(:one_value, column, members, minimums) }
  claim if has_step and not has_big_step { is_true_obstacle(:too_small, column, members, minimums) }
  claim if has_big_step and not has_good_step {
    is_true_obstacle(:too_alike, column, members, minimums)
  }

  steps_are_the_cuts(column, numbers, members, line, minimums)
}

proof fn good_steps_need_variety(numbers: [Int], line: [Size], minimums: Minimums) {
  claim if is_varied_from(none, line, minimums) or is_varied_from(none, line.reversed(), minimums) {
    every at in 1..line.size { not is_good_step(numbers, line, at, minimums) }
  }

  variety_from_the_back(minimums.answers, line)
}

proof fn good_steps_lie_between(
  below: Size,
  above: Size,
  numbers: [Int],
  line: [Size],
  minimums: Minimums,
) {
  require is_varied_from(below, line, minimums), is_varied_from(above, line.reversed(), minimums)
  claim every at in 1..line.size {
    is_good_step(numbers, line, at, minimums)
      == (is_big_step(numbers, line, at, minimums) and below <= at <= line.size - above)
  }

  variety_from_the_back(minimums.answers, line)
}

proof fn best_step_is_best_cut(
  best: Int,
  column: Column,
  numbers: [Int],
  members: [Size],
  line: [Size],
  minimums: Minimums,
) {
  require column is :numbers(held) and held == numbers, is_lined_up(numbers, members, line)
  require 0 < best < line.size, is_good_step(numbers, line, best, minimums)
  require every at in 1..line.size {
    if is_good_step(numbers, line, at, minimums) {
      (2 * best - line.size).abs() <= (2 * at - line.size).abs()
    }
  }

  spec cut = Cut.up_to(number_of(numbers, line[best - 1]))
  claim cut.is_acceptable(column, members, minimums) and cut.is_most_even(column, members, minimums)

  steps_are_the_cuts(column, numbers, members, line, minimums)
  prove falls_at(cut, best, line, column, members, minimums)
}

proof fn steps_are_the_cuts(
  column: Column,
  numbers: [Int],
  members: [Size],
  line: [Size],
  minimums: Minimums,
) {
  require column is :numbers(held) and held == numbers, is_lined_up(numbers, members, line)
  claim has_one_value(column, members)
    == every at in 1..line.size { not is_step(numbers, line, at) }
  claim every at in 1..line.size {
    if is_step(numbers, line, at) {
      falls_at(:up_to(number_of(numbers, line[at - 1])), at, line, column, members, minimums)
    }
  } by {
    parts_the_line(:up_to(number_of(numbers, line[at - 1])), at, line, column, members, minimums)
  }

  claim every cut: Cut {
    if cut.is_big_enough(column, members, minimums.size) {
      any at in 1..line.size {
        is_step(numbers, line, at) and falls_at(cut, at, line, column, members, minimums)
      }
    }
  } by {
    place = line.find_where(member => not cut.puts_first(column, member)) else line.size
    parts_the_line(cut, place, line, column, members, minimums)
  }
}

proof fn parts_the_line(
  cut: Cut,
  at: Int,
  line: [Size],
  column: Column,
  members: [Size],
  minimums: Minimums,
) {
  require is_permutation(line, members), 0 <= at <= line.size
  require every place, member in line { cut.puts_first(column, member) == (place < at) }
  claim falls_at(cut, at, line, column, members, minimums)

  prove cut.side(true, column, line[..at]) == line[..at]
  prove cut.side(true, column, line[at..]) == []
  prove cut.side(false, column, line[..at]) == []
  prove cut.side(false, column, line[at..]) == line[at..]

  order_is_ignored(minimums.answers, cut.side(true, column, line), cut.side(true, column, members))
  order_is_ignored(
    minimums.answers,
    cut.side(false, column, line),
    cut.side(false, column, members),
  )
}

proof fn variety_from_the_back(answers: [Text], line: [Size]) {
  claim every at in 0..=line.size {
    variety_of(answers, line[at..]) == variety_of(answers, line.reversed()[..line.size - at])
  } by {
    order_is_ignored(answers, line[at..], line[at..].reversed())
  }
}

proof fn order_is_ignored(answers: [Text], a: [Size], b: [Size]) {
  require is_permutation(a, b)
  claim a.size == b.size and variety_of(answers, a) == variety_of(answers, b)

  more_members_lose_no_variety(answers, a, b)
  more_members_lose_no_variety(answers, b, a)
}
