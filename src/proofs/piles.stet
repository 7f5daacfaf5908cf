// Why a cut can be judged by its piles, without looking at the members.
part of category_cut

spec fn holders_of(category: Str, categories: [Text], members: [Size]) -> [Size] {
  members.filter(member => member < categories.size and categories[member] == category)
}

spec fn Pile.is_of(self, categories: [Text], members: [Size], answers: [Text]) -> Bool {
  holders = holders_of(@category, categories, members)
  @size == holders.size
    and @size > 0
    and (every answer in @answers { is_given(answer, answers, holders) })
    and every holder in holders { holder >= answers.size or @answers.has(answers[holder]) }
}

spec fn are_different(piles: [Pile]) -> Bool {
  every j in 0..piles.size {
    every i in 0..j { piles[i].category != piles[j].category }
  }
}

spec fn is_piled(member: Size, piles: [Pile], categories: [Text]) -> Bool {
  member < categories.size and any pile in piles { pile.category == categories[member] }
}

spec fn are_piles_of(piles: [Pile], categories: [Text], members: [Size], answers: [Text]) -> Bool {
  opaque

  are_different(piles)
    and (every pile in piles { pile.is_of(categories, members, answers) })
    and every member in members { is_piled(member, piles, categories) }
}

spec fn takes(cut: Cut, pile: Pile) -> Bool { cut is :among(chosen) and chosen.has(pile.category) }

// The piles on one side of a cut.
spec fn share(cut: Cut, is_first: Bool, piles: [Pile]) -> [Pile] {
  piles.filter(pile => takes(cut, pile) == is_first)
}

spec fn headcount(piles: [Pile]) -> Int { piles.sum(pile => pile.size) }

spec fn answers_in(piles: [Pile]) -> [Text] {
  claim has_no_repeats(result)
  claim every answer in result {
    any pile in piles { pile.answers.has(answer) }
  }

  claim every pile in piles {
    every answer in pile.answers { result.has(answer) }
  }

  pile = piles.first() else return []
  pile.answers.value + answers_in(piles[1..]).filter(answer => not pile.answers.has(answer))
}

spec fn are_enough(piles: [Pile], size: Int, variety: Int) -> Bool {
  headcount(piles) >= size and answers_in(piles).size >= variety
}

spec fn divides(cut: Cut, piles: [Pile], size: Int, variety: Int) -> Bool {
  opaque

  are_enough(share(cut, true, piles), size, variety)
    and are_enough(share(cut, false, piles), size, variety)
}

proof fn cuts_go_by_piles(
  piles: [Pile],
  column: Column,
  categories: [Text],
  members: [Size],
  minimums: Minimums,
) {
  require column is :categories(held) and held == categories
  require are_piles_of(piles, categories, members, minimums.answers),
    minimums.has_answers_of(members)
  claim headcount(piles) == members.size by {
    piles_add_up(piles, categories, members, minimums.answers)
  }

  claim has_one_value(column, members) == (piles.size < 2) by {
    one_pile_is_one_value(piles, column, categories, members, minimums.answers)
  }

  claim every cut: Cut {
    cut.is_big_enough(column, members, minimums.size) == divides(cut, piles, minimums.size, 1)
      and cut.is_acceptable(column, members, minimums)
        == divides(cut, piles, minimums.size, minimums.variety)
  } by {
    share_matches_side(cut, true, piles, column, categories, members, minimums.answers)
    share_matches_side(cut, false, piles, column, categories, members, minimums.answers)

    // A variety of 1 asks nothing more of the first side.
    side_has_an_answer(cut, true, column, members, minimums)

    // Nor does it of the second.
    side_has_an_answer(cut, false, column, members, minimums)
  }
}

proof fn one_pile_is_one_value(
  piles: [Pile],
  column: Column,
  categories: [Text],
  members: [Size],
  answers: [Text],
) {
  require column is :categories(held) and held == categories
  require are_piles_of(piles, categories, members, answers)
  claim has_one_value(column, members) == (piles.size < 2)

  // Two piles give two members that differ, and one pile has everybody.
  if piles.size >= 2 {
    prove piles[0].is_of(categories, members, answers)
      and piles[1].is_of(categories, members, answers)
    a = holders_of(piles[0].category, categories, members)[0]
    b = holders_of(piles[1].category, categories, members)[0]
    prove members.has(a) and members.has(b) and categories[a] != categories[b]
    prove column.stand_in(a) != column.stand_in(b)
  } else {
    prove every member in members {
      member < categories.size and piles.size == 1 and categories[member] == piles[0].category
    }
  }
}

proof fn side_has_an_answer(
  cut: Cut,
  is_first: Bool,
  column: Column,
  members: [Size],
  minimums: Minimums,
) {
  require minimums.has_answers_of(members)

  spec side = cut.side(is_first, column, members)
  claim side.size == 0 or variety_of(minimums.answers, side) >= 1

  // Its first member gives one.
  if side.first() is some(member) {
    prove member < minimums.answers.size
      and is_given(minimums.answers[member], minimums.answers, side)
    prove answers_given(minimums.answers, side).has(minimums.answers[member])
  }
}

proof fn share_matches_side(
  cut: Cut,
  is_first: Bool,
  piles: [Pile],
  column: Column,
  categories: [Text],
  members: [Size],
  answers: [Text],
) {
  require column is :categories(held) and held == categories
  require are_piles_of(piles, categories, members, answers)

  spec taken = share(cut, is_first, piles)
  spec side = cut.side(is_first, column, members)
  claim headcount(taken) == side.size
  claim answers_in(taken).size == variety_of(answers, side)

  prove every member in members {
    is_piled(member, taken, categories) == (cut.puts_first(column, member) == is_first)
  }

  // So the side is made up of the piles that were taken.
  prove are_different(taken)
  piles_add_up(taken, categories, members, answers)
  piles_have_the_answers(taken, categories, members, answers)
}

proof fn piles_add_up(piles: [Pile], categories: [Text], members: [Size], answers: [Text]) {
  require are_different(piles), every pile in piles { pile.is_of(categories, members, answers) }
  claim headcount(piles) == members.count(member => is_piled(member, piles, categories))

  if piles.last() is some(last) {
    earlier = piles[..piles.size - 1]
    piles_add_up(earlier, categories, members, answers)
  }
}

proof fn piles_have_the_answers(
  piles: [Pile],
  categories: [Text],
  members: [Size],
  answers: [Text],
) {
  require every pile in piles { pile.is_of(categories, members, answers) }

  spec piled = members.filter(member => is_piled(member, piles, categories))
  claim answers_in(piles).size == variety_of(answers, piled)

  // Each list has all that the other has.
  given = answers_given(answers, piled)
  prove every pile in piles {
    every answer in pile.answers { is_given(answer, answers, piled) }
  }

  prove every member in piled {
    any pile in piles { holders_of(pile.category, categories, members).has(member) }
  }

  prove every member in piled {
    member >= answers.size or answers_in(piles).has(answers[member])
  }

  part_is_no_larger(answers_in(piles), given)
  part_is_no_larger(given, answers_in(piles))
}

spec fn count_with(answer: Text, piles: [Pile]) -> Int {
  piles.count(pile => pile.answers.has(answer))
}

proof fn answers_count_twice_at_most(cut: Cut, piles: [Pile], pile_counts: Map<Text, Int>) {
  require every answer: Text {
    (pile_counts.get(answer) else 0) == count_with(answer, piles)
  }

  spec first = answers_in(share(cut, true, piles))
  spec second = answers_in(share(cut, false, piles))
  spec entries = pile_counts.entry_list()
  claim first.size + second.size <= entries.sum(entry => min(entry.value, 2))

  prove every answer: Text {
    Int(first.has(answer)) + Int(second.has(answer)) <= count_with(answer, piles)
  }

  prove every entry in entries {
    Int(first.has(entry.key)) + Int(second.has(entry.key)) <= min(entry.value, 2)
  }

  each_has_an_entry(first, pile_counts)
  each_has_an_entry(second, pile_counts)
}

proof fn each_has_an_entry(answers: [Text], pile_counts: Map<Text, Int>) {
  require has_no_repeats(answers), every answer in answers { pile_counts.has(answer) }
  claim answers.size <= pile_counts.entry_list().count(entry => answers.has(entry.key))

  part_is_no_larger(
    answers,
    pile_counts.entry_list().filter(entry => answers.has(entry.key)).map(entry => entry.key),
  )
}

proof fn each_category_has_a_pile(
  piles: [Pile],
  categories: [Text],
  members: [Size],
  answers: [Text],
) {
  require are_piles_of(piles, categories, members, answers)
  claim piles.size == variety_of(categories, members)

  piled = piles.map(pile => pile.category)

  // Each list has all that the other has.
  given = answers_given(categories, members)
  part_is_no_larger(piled, given)
  part_is_no_larger(given, piled)
}

proof fn piles_can_be_reordered(
  was: [Pile],
  now: [Pile],
  categories: [Text],
  members: [Size],
  answers: [Text],
) {
  require is_permutation(now, was), are_piles_of(was, categories, members, answers)
  claim are_piles_of(now, categories, members, answers) and are_different(now)
}
