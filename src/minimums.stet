// What it takes for a group to be shown.

pub type Minimum = Int where it >= 1

// A group needs `size` members, with `variety` different answers between them. `answers` has every
// record's answer.
pub data Minimums { size: Minimum, variety: Minimum, answers: List<Text> }

pub data Shortfall { found: Size, needed: Minimum }
pub type Refusal = too_few_records(Shortfall) | too_few_answers(Shortfall)

pub Refusal is Shown {
  fn text(self) -> Text {
    match self {
      :too_few_records(records) =>
        "too few records: a group needs {records.needed}, and the whole set has {records.found}"
      :too_few_answers(answers) => "too few different answers: a group needs {answers.needed}, and the whole set has {answers.found}"
    }
  }
}

pub spec fn Minimums.has_answers_of(self, members: [Size]) -> Bool {
  every member in members { member < @answers.size }
}

pub spec fn Minimums.are_met_by(self, members: [Size]) -> Bool {
  members.size >= @size and variety_of(@answers, members) >= @variety
}

// The number of members whose answer no earlier member gave.
pub spec fn variety_of(answers: [Text], members: [Size]) -> Int {
  claim 0 <= result <= members.size

  last = members.last() else return 0
  earlier = members[..members.size - 1]
  is_new = last < answers.size and not is_given(answers[last], answers, earlier)
  variety_of(answers, earlier) + Int(is_new)
}

pub spec fn is_given(answer: Text, answers: [Text], members: [Size]) -> Bool {
  any member in members { member < answers.size and answers[member] == answer }
}

// Lists what `variety_of` counts.
pub spec fn answers_given(answers: [Text], members: [Size]) -> [Text] {
  claim result.size == variety_of(answers, members) and has_no_repeats(result)
  claim every member in members { member >= answers.size or result.has(answers[member]) }
  claim every answer in result { is_given(answer, answers, members) }

  last = members.last() else return []
  earlier = answers_given(answers, members[..members.size - 1])
  prove last >= answers.size
    or earlier.has(answers[last]) == is_given(answers[last], answers, members[..members.size - 1])
  if last < answers.size and not earlier.has(answers[last]) {
    earlier + [answers[last]]
  } else {
    earlier
  }
}

pub spec fn has_no_repeats<T: Exact>(items: [T]) -> Bool {
  every j in 0..items.size {
    every i in 0..j { items[i] != items[j] }
  }
}

pub proof fn part_is_no_larger<T: Exact>(few: [T], many: [T]) {
  require has_no_repeats(few), every item in few { many.has(item) }
  claim few.size <= many.size

  pigeonhole(few, item => item, many)
}

pub proof fn more_members_lose_no_variety(answers: [Text], few: [Size], many: [Size]) {
  require every member in few { many.has(member) }
  claim variety_of(answers, few) <= variety_of(answers, many)

  // Whoever gave an answer among the few is among the many.
  prove every answer in answers_given(answers, few) { is_given(answer, answers, many) }

  part_is_no_larger(answers_given(answers, few), answers_given(answers, many))
}

// Says why these members can't be shown as a group, or returns none if they can.
pub fn Minimums.refusal(self, members: [Size]) -> Refusal? {
  proved require @has_answers_of(members)
  claim never panics
  claim (result is none) == @are_met_by(members)

  if members.size < @size {
    return :too_few_records(Shortfall { found: members.size, needed: @size })
  }

  var seen = Set<Text>()
  for at, member in members {
    invariant seen.size == variety_of(@answers, members[..at]) and seen.size < @variety
    invariant every answer: Text {
      seen.has(answer) == is_given(answer, @answers, members[..at])
    }

    seen.add(@answers[member])
    if seen.size >= @variety { return none }
  }

  :too_few_answers(Shortfall { found: seen.size, needed: @variety })
}
