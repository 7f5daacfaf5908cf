// Why a deal keeps an exact account of what each side needs, and is only dropped if it's hopeless.
part of category_cut

spec fn Needs.count_new(self, answers: [Text]) -> Int {
  answers.count(answer => not @has.has(answer))
}

spec fn Needs.are_met_by(self, piles: [Pile]) -> Bool {
  @members <= headcount(piles) and @answers <= @count_new(answers_in(piles))
}

spec fn Needs.follow(self, earlier: Needs, pile: Pile) -> Bool {
  @members == max(earlier.members - pile.size, 0)
    and @answers == max(earlier.answers - earlier.count_new(pile.answers), 0)
    and every answer: Text {
      @has.has(answer) == (@answers > 0 and (earlier.has.has(answer) or pile.answers.has(answer)))
    }
}

// Both sides get what they need if the rest of the piles go where the cut puts them.
spec fn Deal.is_finished_by(self, cut: Cut, piles: [Pile]) -> Bool {
  opaque

  @dealt <= piles.size
    and @first.are_met_by(share(cut, true, piles[@dealt..]))
    and @second.are_met_by(share(cut, false, piles[@dealt..]))
}

spec fn Move.follows(self, earlier: Deal, pile: Pile) -> Bool {
  opaque

  @deal.dealt == earlier.dealt + 1
    and if @went_first {
      @deal.first.follow(earlier.first, pile) and @deal.second == earlier.second
    } else {
      @deal.first == earlier.first and @deal.second.follow(earlier.second, pile)
    }
}

proof fn needs_carry_over(earlier: Needs, later: Needs, pile: Pile, rest: [Pile]) {
  require later.follow(earlier, pile)
  claim earlier.are_met_by([pile] + rest) == later.are_met_by(rest)

  others = answers_in(rest).filter(answer => not pile.answers.has(answer))
  prove answers_in([pile] + rest) == pile.answers + others
  prove earlier.count_new(answers_in([pile] + rest))
    == earlier.count_new(pile.answers) + earlier.count_new(others)
  prove if later.answers > 0 {
    later.count_new(answers_in(rest)) == earlier.count_new(others)
  }
}

proof fn move_keeps_prospects(earlier: Deal, move: Move, piles: [Pile]) {
  require earlier.dealt < piles.size, move.follows(earlier, piles[earlier.dealt])

  spec pile = piles[earlier.dealt]
  claim every cut: Cut {
    if takes(cut, pile) == move.went_first {
      earlier.is_finished_by(cut, piles) == move.deal.is_finished_by(cut, piles)
    }
  } by {
    rest = piles[move.deal.dealt..]
    prove share(cut, move.went_first, [pile] + rest) == [pile] + share(cut, move.went_first, rest)
    prove share(cut, not move.went_first, [pile] + rest) == share(cut, not move.went_first, rest)

    // Only the side that gets the pile has its needs changed.
    if move.went_first {
      needs_carry_over(earlier.first, move.deal.first, pile, share(cut, true, rest))
    } else {
      needs_carry_over(earlier.second, move.deal.second, pile, share(cut, false, rest))
    }
  }
}

proof fn start_needs_a_division(start: Deal, piles: [Pile], size: Int, variety: Int) {
  require start.dealt == 0, start.first == start.second
  require start.first.members == size, start.first.answers == variety, start.first.has.size == 0
  claim every cut: Cut {
    start.is_finished_by(cut, piles) == divides(cut, piles, size, variety)
  } by {
    // Every pile is left, and every answer is new.
    prove piles[start.dealt..] == piles
    (first, second) = (answers_in(share(cut, true, piles)), answers_in(share(cut, false, piles)))
    prove start.first.count_new(first) == first.size
      and start.second.count_new(second) == second.size
  }
}

// The map has each answer that's in a pile from this one on, with the last pile that has it.
spec fn are_last_piles(last_pile_with: Map<Text, Size>, piles: [Pile], from: Int) -> Bool {
  (every answer: Text {
    if last_pile_with.get(answer) is some(last) {
      from <= last < piles.size and piles[last].answers.has(answer)
    }
  })
    and every at, pile in piles {
      every answer in pile.answers {
        at < from or (last_pile_with.get(answer) is some(last) and last >= at)
      }
    }
}

spec fn Stock.is_of(self, piles: [Pile]) -> Bool {
  opaque

  @members.size == piles.size + 1
    and @answers.size == piles.size + 1
    and are_last_piles(@last_pile_with, piles, 0)
    and every at in 0..=piles.size {
      @members[at] == headcount(piles[at..]) and @answers[at] == answers_in(piles[at..]).size
    }
}

proof fn last_piles_count_the_answers(last_pile_with: Map<Text, Size>, piles: [Pile], from: Int) {
  require 0 <= from <= piles.size, are_last_piles(last_pile_with, piles, from)
  claim last_pile_with.size == answers_in(piles[from..]).size

  listed = last_pile_with.entry_list().map(entry => entry.key)
  prove every answer: Text { listed.has(answer) == last_pile_with.has(answer) }

  part_is_no_larger(listed, answers_in(piles[from..]))
  part_is_no_larger(answers_in(piles[from..]), listed)
}

spec fn Stock.count_left(self, answers: [Text], dealt: Int) -> Int {
  answers.count(answer => @last_pile_with.get(answer) is some(last) and last >= dealt)
}

spec fn Stock.covers(self, deal: Deal) -> Bool {
  opaque

  deal.dealt < min(@members.size, @answers.size)
    and deal.first.members + deal.second.members <= @members[deal.dealt]
    and deal.first.answers + @count_left(deal.first.has, deal.dealt) <= @answers[deal.dealt]
    and deal.second.answers + @count_left(deal.second.has, deal.dealt) <= @answers[deal.dealt]
}

// The answers that a side gains, and those left that it already has, are different ones.
proof fn stock_bounds_new_answers(
  stock: Stock,
  side: Needs,
  dealt: Int,
  taken: [Pile],
  piles: [Pile],
) {
  require stock.is_of(piles), 0 <= dealt <= piles.size
  require every pile in taken { piles[dealt..].has(pile) }
  claim side.count_new(answers_in(taken)) + stock.count_left(side.has, dealt)
    <= stock.answers[dealt]

  gained = answers_in(taken).filter(answer => not side.has.has(answer))
  known =
    side.has.filter(answer => stock.last_pile_with.get(answer) is some(last) and last >= dealt)
  prove every answer in known { answers_in(piles[dealt..]).has(answer) }
  part_is_no_larger(gained + known, answers_in(piles[dealt..]))
}

proof fn stock_judges_rightly(stock: Stock, deal: Deal, piles: [Pile]) {
  require stock.is_of(piles), deal.dealt <= piles.size
  claim every cut: Cut {
    if deal.is_finished_by(cut, piles) { stock.covers(deal) }
  } by {
    rest = piles[deal.dealt..]
    prove headcount(share(cut, true, rest)) + headcount(share(cut, false, rest)) == headcount(rest)
    stock_bounds_new_answers(stock, deal.first, deal.dealt, share(cut, true, rest), piles)
    stock_bounds_new_answers(stock, deal.second, deal.dealt, share(cut, false, rest), piles)
  }

  claim every cut: Cut {
    if deal.dealt == piles.size and stock.covers(deal) { deal.is_finished_by(cut, piles) }
  }
}

spec fn Stock.knows(self, side: Needs, dealt: Int) -> Bool {
  dealt < min(@members.size, @answers.size)
    and every answer in side.has { @last_pile_with.has(answer) }
}

// The move's lead can't overflow, and its answers can be looked up.
spec fn Move.is_in_bounds(self, stock: Stock, piles: [Pile]) -> Bool {
  @deal.dealt <= piles.size
    and @lead.abs() <= headcount(piles[..@deal.dealt])
    and stock.knows(@deal.first, @deal.dealt)
    and stock.knows(@deal.second, @deal.dealt)
}

proof fn move_stays_in_bounds(earlier: Move, move: Move, stock: Stock, piles: [Pile]) {
  require stock.is_of(piles), earlier.is_in_bounds(stock, piles), earlier.deal.dealt < piles.size

  spec pile = piles[earlier.deal.dealt]

  require move.follows(earlier.deal, pile), (move.lead - earlier.lead).abs() == pile.size

  claim move.is_in_bounds(stock, piles)
}
