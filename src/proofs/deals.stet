// Why a deal keeps an exact account of what each side needs, and is only dropped if it's hopeless.
part of category_cut

spec fn gained(gains: Frozen<Gains>?) -> [Text] {
  link = gains else return []
  link.latest.value + gained(link.earlier)
}

spec fn chain_length(gains: Frozen<Gains>?) -> Int {
  claim result >= 0

  link = gains else return 0
  1 + chain_length(link.earlier)
}

spec fn Needs.has(self, answer: Text) -> Bool { gained(@gains).has(answer) }

spec fn Needs.count_new(self, answers: [Text]) -> Int { answers.count(answer => not @has(answer)) }

spec fn Needs.are_met_by(self, piles: [Pile]) -> Bool {
  @members <= headcount(piles) and @answers <= @count_new(answers_in(piles))
}

spec fn Needs.follow(self, earlier: Needs, pile: Pile) -> Bool {
  @members == max(earlier.members - pile.size, 0)
    and @answers == max(earlier.answers - earlier.count_new(pile.answers), 0)
    and @spare == (if @answers > 0 { earlier.spare } else { 0 })
    and every answer: Text {
      @has(answer) == (@answers > 0 and (earlier.has(answer) or pile.answers.has(answer)))
    }
}

spec fn Needs.stay(self, earlier: Needs) -> Bool {
  @members == earlier.members
    and @answers == earlier.answers
    and @gains == earlier.gains
    and @gained_at == earlier.gained_at
}

spec fn Needs.miss(self, earlier: Needs, last_chances: [Text]) -> Bool {
  @stay(earlier)
    and @spare == earlier.spare - if @answers > 0 { earlier.count_new(last_chances) } else { 0 }
}

// Both sides get what they need if the rest of the piles go where the cut puts them.
spec fn Deal.is_finished_by(self, cut: Cut, piles: [Pile]) -> Bool {
  opaque

  @dealt <= piles.size
    and @first.are_met_by(share(cut, true, piles[@dealt..]))
    and @second.are_met_by(share(cut, false, piles[@dealt..]))
}

spec fn Move.follows(self, earlier: Deal, pile: Pile) -> Bool {
  opaque

  @deal.dealt == earlier.dealt + 1
    and if @went_first {
      @deal.first.follow(earlier.first, pile) and @deal.second.stay(earlier.second)
    } else {
      @deal.first.stay(earlier.first) and @deal.second.follow(earlier.second, pile)
    }
}

proof fn needs_carry_over(earlier: Needs, later: Needs, pile: Pile, rest: [Pile]) {
  require later.follow(earlier, pile)
  claim earlier.are_met_by([pile] + rest) == later.are_met_by(rest)

  others = answers_in(rest).filter(answer => not pile.answers.has(answer))
  prove answers_in([pile] + rest) == pile.answers.value + others
  prove earlier.count_new(answers_in([pile] + rest))
    == earlier.count_new(pile.answers) + earlier.count_new(others)
  prove if later.answers > 0 {
    later.count_new(answers_in(rest)) == earlier.count_new(others)
  }
}

proof fn move_keeps_prospects(earlier: Deal, move: Move, piles: [Pile]) {
  require earlier.dealt < piles.size, move.follows(earlier, piles[earlier.dealt])

  spec pile = piles[earlier.dealt]
  claim every cut: Cut {
    if takes(cut, pile) == move.went_first {
      earlier.is_finished_by(cut, piles) == move.deal.is_finished_by(cut, piles)
    }
  } by {
    rest = piles[move.deal.dealt..]
    prove share(cut, move.went_first, [pile] + rest) == [pile] + share(cut, move.went_first, rest)
    prove share(cut, not move.went_first, [pile] + rest) == share(cut, not move.went_first, rest)

    // Only the side that gets the pile has its needs changed.
    if move.went_first {
      needs_carry_over(earlier.first, move.deal.first, pile, share(cut, true, rest))
    } else {
      needs_carry_over(earlier.second, move.deal.second, pile, share(cut, false, rest))
    }
  }
}

proof fn start_needs_a_division(start: Deal, piles: [Pile], size: Int, variety: Int) {
  require start.dealt == 0, start.first == start.second
  require start.first.members == size, start.first.answers == variety, start.first.gains is none
  claim every cut: Cut {
    start.is_finished_by(cut, piles) == divides(cut, piles, size, variety)
  } by {
    // Every pile is left, and every answer is new.
    prove piles[start.dealt..] == piles
    (first, second) = (answers_in(share(cut, true, piles)), answers_in(share(cut, false, piles)))
    prove start.first.count_new(first) == first.size
      and start.second.count_new(second) == second.size
  }
}

// Whatever meets these needs meets the earlier ones.
spec fn Needs.include(self, earlier: Needs) -> Bool {
  @members == earlier.members
    and @answers == earlier.answers
    and (@answers == 0 or every answer in gained(earlier.gains) { @has(answer) })
}

spec fn Deal.includes(self, earlier: Deal) -> Bool {
  @dealt == earlier.dealt and @first.include(earlier.first) and @second.include(earlier.second)
}

proof fn repeat_has_no_new_prospects(deal: Deal, earlier: Deal, piles: [Pile]) {
  require deal.includes(earlier)
  claim every cut: Cut {
    if deal.is_finished_by(cut, piles) { earlier.is_finished_by(cut, piles) }
  }
}

// These are the answers of the first pile that none of the others has.
spec fn are_last_chances(answers: [Text], piles: [Pile]) -> Bool {
  opaque

  piles.first() is some(pile)
    and answers == pile.answers.filter(answer => not answers_in(piles[1..]).has(answer))
}

spec fn Stock.is_of(self, piles: [Pile]) -> Bool {
  @members.size == piles.size + 1
    and @last_chances.size == piles.size
    and (every at in 0..=piles.size { @members[at] == headcount(piles[at..]) })
    and every at, answers in @last_chances { are_last_chances(answers, piles[at..]) }
}

spec fn Stock.covers(self, deal: Deal) -> Bool {
  deal.dealt < @members.size
    and deal.first.members + deal.second.members <= @members[deal.dealt]
    and min(deal.first.spare, deal.second.spare) >= 0
}

spec fn Needs.are_counted(self, rest: [Pile]) -> Bool {
  @spare == if @answers > 0 { @count_new(answers_in(rest)) - @answers } else { 0 }
}

proof fn fewer_answers_have_fewer_new(side: Needs, few: [Text], many: [Text]) {
  require has_no_repeats(few), every answer in few { many.has(answer) }
  claim side.count_new(few) <= side.count_new(many)

  new_answers = few.filter(answer => not side.has(answer))
  part_is_no_larger(new_answers, many.filter(answer => not side.has(answer)))
}

// A side can't gain more answers from some of the piles than from all of them.
proof fn spare_bounds_new_answers(side: Needs, taken: [Pile], rest: [Pile]) {
  require side.are_counted(rest), every pile in taken { rest.has(pile) }
  claim if side.are_met_by(taken) { side.spare >= 0 }

  fewer_answers_have_fewer_new(side, answers_in(taken), answers_in(rest))
}

proof fn stock_judges_rightly(stock: Stock, move: Move, piles: [Pile]) {
  require stock.is_of(piles), move.is_in_bounds(piles)

  spec deal = move.deal
  claim every cut: Cut {
    if deal.is_finished_by(cut, piles) { stock.covers(deal) }
  } by {
    rest = piles[deal.dealt..]
    prove headcount(share(cut, true, rest)) + headcount(share(cut, false, rest)) == headcount(rest)
    spare_bounds_new_answers(deal.first, share(cut, true, rest), rest)
    spare_bounds_new_answers(deal.second, share(cut, false, rest), rest)
  }

  claim every cut: Cut {
    if deal.dealt == piles.size and stock.covers(deal) { deal.is_finished_by(cut, piles) }
  }
}

spec fn Move.keeps_count(self, earlier: Deal, last_chances: [Text]) -> Bool {
  opaque

  if @went_first {
    @deal.second.miss(earlier.second, last_chances)
  } else {
    @deal.first.miss(earlier.first, last_chances)
  }
}

// The move's lead can't overflow, and its sides know what they can spare.
spec fn Move.is_in_bounds(self, piles: [Pile]) -> Bool {
  @deal.dealt <= piles.size
    and @lead.abs() <= headcount(piles[..@deal.dealt])
    and @deal.are_counted(piles)
}

spec fn Deal.are_counted(self, piles: [Pile]) -> Bool {
  opaque

  @dealt <= piles.size
    and @first.are_counted(piles[@dealt..])
    and @second.are_counted(piles[@dealt..])
}

proof fn getting_keeps_count(earlier: Needs, later: Needs, rest: [Pile]) {
  require rest.size > 0, earlier.are_counted(rest), later.follow(earlier, rest[0])
  claim later.are_counted(rest[1..])

  others = answers_in(rest[1..]).filter(answer => not rest[0].answers.has(answer))
  prove earlier.count_new(answers_in(rest))
    == earlier.count_new(rest[0].answers) + earlier.count_new(others)
  prove if later.answers > 0 {
    later.count_new(answers_in(rest[1..])) == earlier.count_new(others)
  }
}

// The answers that are left are this pile's last chances, and those that will be left after it.
proof fn last_chances_are_what_goes(last_chances: [Text], rest: [Pile]) {
  require are_last_chances(last_chances, rest)
  claim rest.size > 0 and has_no_repeats(last_chances)
  claim every answer: Text {
    last_chances.has(answer)
      == (answers_in(rest).has(answer) and not answers_in(rest[1..]).has(answer))
  }

  claim every answer in answers_in(rest[1..]) { answers_in(rest).has(answer) }
}

proof fn joining_adds_no_repeats<T: Exact>(front: [T], back: [T]) {
  require has_no_repeats(front), has_no_repeats(back), every item in front { not back.has(item) }
  claim has_no_repeats(front + back)
}

proof fn missing_keeps_count(earlier: Needs, later: Needs, last_chances: [Text], rest: [Pile]) {
  require are_last_chances(last_chances, rest)
  require earlier.are_counted(rest), later.miss(earlier, last_chances)
  claim rest.size > 0 and later.are_counted(rest[1..])

  last_chances_are_what_goes(last_chances, rest)
  joining_adds_no_repeats(last_chances, answers_in(rest[1..]))
  parts = last_chances + answers_in(rest[1..])
  fewer_answers_have_fewer_new(earlier, answers_in(rest), parts)
  fewer_answers_have_fewer_new(earlier, parts, answers_in(rest))
}

proof fn move_stays_in_bounds(earlier: Move, move: Move, stock: Stock, piles: [Pile]) {
  require stock.is_of(piles), earlier.is_in_bounds(piles), earlier.deal.dealt < piles.size

  spec rest = piles[earlier.deal.dealt..]
  spec last_chances = stock.last_chances[earlier.deal.dealt]

  require move.follows(earlier.deal, rest[0]), (move.lead - earlier.lead).abs() == rest[0].size
  require move.keeps_count(earlier.deal, last_chances)

  claim move.is_in_bounds(piles)

  if move.went_first {
    getting_keeps_count(earlier.deal.first, move.deal.first, rest)
    missing_keeps_count(earlier.deal.second, move.deal.second, last_chances, rest)
  } else {
    getting_keeps_count(earlier.deal.second, move.deal.second, rest)

    // The side that misses the pile is counted in the same way, whichever it is.
    missing_keeps_count(earlier.deal.first, move.deal.first, last_chances, rest)
  }
}
