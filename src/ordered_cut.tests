import ./minimums { Minimum }

fn by_size(numbers: [Int], size: Minimum) -> Int {
  minimums = Minimums { size, variety: 1, answers: List.filled(numbers.size, "") }
  threshold(numbers, List.filled_by(numbers.size, at => Size(at)), minimums)
}

// Record n has the number n, and the nth of these answers. A side needs two different ones.
fn by_answers(answers: Str, size: Minimum = 1) -> Int {
  minimums = Minimums { size, variety: 2, answers: answers.words().map(word => "{word}") }
  count = minimums.answers.size
  threshold(List.filled_by(count, at => at), List.filled_by(count, at => Size(at)), minimums)
}

test "the cut is at the median, however far off the extremes are" {
  expect by_size([1000, 3, 1, 4, 2, 5], 1) == 3
}

test "of two cuts that are as near the middle, the lower is taken" {
  expect by_size([1, 2, 3, 4, 5], 1) == 2
}

test "the cut goes around equal numbers in the middle" {
  expect by_size([1, 5, 5, 5, 5, 8, 9], 1) == 5
  expect by_size([1, 2, 5, 5, 5, 5, 9], 1) == 2
}

test "the cut leaves the middle as far as it must, for each side to have variety" {
  expect by_answers("y y y y y n y n") == 5
  expect by_answers("n y n y y y y y") == 1
}

test "it says why there's no cut" {
  expect by_size([7, 7, 7, 7], 1) fails :one_value
  expect by_size([1, 2, 3], 2) fails :too_small
  expect by_size([1, 5, 5, 5, 5, 9], 2) fails :too_small
  expect by_answers("y y n y y y") fails :too_alike
  expect by_answers("n y n y y y", size: 3) fails :too_alike
}
