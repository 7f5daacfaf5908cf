fn three_with_two_answers() -> Minimums {
  Minimums { size: 3, variety: 2, answers: ["yes", "yes", "yes", "no"] }
}

test "a group that just meets both minimums is accepted" {
  expect three_with_two_answers().refusal([0, 1, 3]) is none
}

test "a group that's one member short is refused" {
  expect three_with_two_answers().refusal([0, 3])
    == :too_few_records(Shortfall { found: 2, needed: 3 })
}

test "only the members' own answers count toward variety" {
  expect three_with_two_answers().refusal([0, 1, 2])
    == :too_few_answers(Shortfall { found: 1, needed: 2 })
}

test "a refusal says what's missing" {
  shortfall = Shortfall { found: 3, needed: 5 }
  expect "{Refusal.too_few_records(shortfall)}"
    == "too few records: a group needs 5, and the whole set has 3"
  expect "{Refusal.too_few_answers(shortfall)}"
    == "too few different answers: a group needs 5, and the whole set has 3"
}
