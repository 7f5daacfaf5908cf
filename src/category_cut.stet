// Chooses how to divide a group's categories between two sides.
//
// Categories have no order, so any division of them is a cut. They're dealt out largest first, each
// to the smaller side, which ends near the middle. If that isn't acceptable, the search backs up
// and moves the smallest ones first. Finding an acceptable division is NP-hard in general, which is
// why the search has a limit.
part proofs/piles, proofs/deals, proofs/search

import ./column { Column }
import ./cut as cutting { Cut, has_one_value, is_true, may_outlast }
import ./minimums {
  Minimum, Minimums, Obstacle, answers_given, has_no_repeats, is_given, part_is_no_larger,
  variety_of,
}

// The members that have one category. Its answers are sorted, and each is listed once.
type Pile { category: Text, size: Size, answers: List<Text> }
  claim has_no_repeats(@answers)

// Returns the categories on the side that has the largest one.
pub fn division(
  categories: [Text],
  members: [Size],
  minimums: Minimums,
  search_limit: Size,
) -> Set<Text> fails Obstacle {
  spec column = Column.categories(categories)
  proved require column.has_values_of(members) and minimums.has_answers_of(members)
  proved require minimums.are_met_by(members)
  claim never panics
  claim if succeeds {
    every cut: Cut {
      if names(cut, result) { cut.is_acceptable(column, members, minimums) }
    }
  }

  claim if fails :gave_up { may_outlast(search_limit, column, members) }
  claim (fails :one_value) == has_one_value(column, members)
  claim if fails obstacle { is_true(obstacle, column, members, minimums) }

  piles = piles_of(categories, members, minimums.answers)
  proof cuts_go_by_piles(piles, column, categories, members, minimums)
  proof each_category_has_a_pile(piles, categories, members, minimums.answers)
  if piles.size < 2 { fail :one_value }

  // Size is tried alone first, to tell which minimum is in the way.
  if deal(piles, minimums.size, 1, search_limit) is none { fail :too_small }
  if not has_answers_for_two(piles, minimums.variety) { fail :too_alike }
  goes_first = deal(piles, minimums.size, minimums.variety, search_limit) else fail :too_alike

  var first = Set<Text>()
  for at, pile in piles {
    invariant every place, other in piles {
      first.has(other.category) == (place < at and goes_first[place])
    }

    if goes_first[at] { first.add(pile.category) }
  }

  first
}

// Ties are broken by name, so that the order of the records doesn't matter.
fn piles_of(categories: [Text], members: [Size], answers: [Text]) -> List<Pile> {
  proved require every member in members { member < categories.size and member < answers.size }
  claim are_piles_of(result, categories, members, answers) and are_different(result)

  groups = members.group_by(member => categories[member][..])
  prove every category, holders in groups {
    holders == members.filter(member => categories[member][..] == category)
  }

  prove every category, holders in groups { holders == holders_of(category, categories, members) }
  var piles = groups.map((category, holders) => Pile {
    category,
    size: holders.size,
    answers: different_answers(holders, answers),
  })

  prove are_different(piles)
  prove every pile in piles { pile.is_of(categories, members, answers) }
  prove every member in members { is_piled(member, piles, categories) }
  spec unsorted = piles
  piles.sort_by(pile => (-pile.size, pile.category[..]))
  proof piles_can_be_reordered(unsorted, piles, categories, members, answers)
  piles
}

fn different_answers(members: [Size], answers: [Text]) -> List<Text> {
  claim has_no_repeats(result)
  claim every answer: Text { result.has(answer) == is_given(answer, answers, members) }

  var seen = Set<Text>()
  for at, member in members {
    invariant every answer: Text { seen.has(answer) == is_given(answer, answers, members[..at]) }

    seen.add(answers[member])
  }

  seen.keys().sorted()
}

// An answer can only count for both sides if it's in two piles. This spares the search its
// commonest hopeless case, where a rare answer is all in one category.
fn has_answers_for_two(piles: [Pile], variety: Minimum) -> Bool {
  claim result or every cut: Cut {
    answers_in(share(cut, true, piles)).size < variety
      or answers_in(share(cut, false, piles)).size < variety
  }

  var pile_counts = Map<Text, Int>()
  for at, pile in piles {
    invariant every answer: Text {
      (pile_counts.get(answer) else 0) == count_with(answer, piles[..at])
    }

    for place, answer in pile.answers {
      invariant every other: Text {
        (pile_counts.get(other) else 0)
          == count_with(other, piles[..at]) + Int(pile.answers[..place].has(other))
      }

      pile_counts.increment(answer)
    }
  }

  prove every cut: Cut {
    answers_in(share(cut, true, piles)).size + answers_in(share(cut, false, piles)).size
      <= pile_counts.entry_list().sum(entry => min(entry.value, 2))
  } by {
    answers_count_twice_at_most(cut, piles, pile_counts)
  }

  pile_counts.values().sum(count => min(count, 2)) / 2 >= variety
}

// What a side still lacks. It only remembers its answers while it needs more, so that sides with
// the same prospects are equal, and the search can skip all but one of them.
type Needs { members: Size, answers: Size, has: List<Text> = [] }
  claim has_no_repeats(@has)

fn Needs.after(self, pile: Pile) -> Needs {
  claim result.follow(self, pile)

  members = max(@members - pile.size, 0)
  if @answers == 0 { return Needs { members, answers: 0 } }

  new_answers = pile.answers.filter(answer => not @has.has(answer))
  prove new_answers.size == @count_new(pile.answers)
  if new_answers.size >= @answers { return Needs { members, answers: 0 } }

  has = (@has + new_answers).sorted()
  prove has_no_repeats(new_answers) and has_no_repeats(@has + new_answers)

  Needs { members, answers: @answers - new_answers.size, has }
}

// What's in the piles that are left, after any number of them have been dealt.
data Stock { members: List<Size>, answers: List<Size>, last_pile_with: Map<Text, Size> }

fn Stock.of(piles: [Pile]) -> Stock {
  proved require headcount(piles) <= 1 << 56
  claim never panics
  claim result.is_of(piles)

  var stock = Stock {
    members: List.filled(piles.size + 1, 0),
    answers: List.filled(piles.size + 1, 0),
    last_pile_with: Map(),
  }

  for at, pile in reverse piles {
    invariant are_last_piles(stock.last_pile_with, piles, at)
    invariant every from in at..=piles.size { stock.members[from] == headcount(piles[from..]) }
    invariant every from in at..=piles.size {
      stock.answers[from] == answers_in(piles[from..]).size
    }

    spec later = stock.last_pile_with
    for place, answer in pile.answers {
      invariant every other: Text {
        stock.last_pile_with.get(other)
          == if not later.has(other) and pile.answers[..place].has(other) {
            some(at)
          } else {
            later.get(other)
          }
      }

      _ = stock.last_pile_with.get_or_insert(answer, at)
    }

    proof last_piles_count_the_answers(stock.last_pile_with, piles, at)
    prove headcount(piles[at + 1..]) + pile.size <= headcount(piles)
    stock.members[at] = stock.members[at + 1] + pile.size
    stock.answers[at] = stock.last_pile_with.size
  }

  stock
}

// False if the rest of the piles can't make both sides acceptable. It's exact once all are dealt.
fn Stock.may_finish(self, deal: Deal) -> Bool {
  proved require @knows(deal.first, deal.dealt) and @knows(deal.second, deal.dealt)
  claim never panics
  claim result == @covers(deal)

  deal.first.members <= @members[deal.dealt] - deal.second.members
    and deal.first.answers <= @answers_new_to(deal.first, deal.dealt)
    and deal.second.answers <= @answers_new_to(deal.second, deal.dealt)
}

fn Stock.answers_new_to(self, side: Needs, dealt: Size) -> Int {
  claim dealt < @answers.size and result == @answers[dealt] - @count_left(side.has, dealt)

  @answers[dealt] - side.has.count(answer => @last_pile_with[answer] >= dealt)
}

// The two sides, after some of the piles have been dealt.
data Deal { dealt: Size, first: Needs, second: Needs }

// A deal to try. `lead` is how many more members the first side has than the second.
data Move { deal: Deal, lead: Int, went_first: Bool }

fn Move.then(self, pile: Pile, goes_first: Bool) -> Move {
  proved require @lead.abs() <= 1 << 56 and @deal.dealt < 1 << 56
  claim never panics
  claim (result.lead - @lead).abs() == pile.size
  claim result.follows(@deal, pile)
  claim result.went_first == goes_first and result.deal.dealt == @deal.dealt + 1

  Deal { dealt, first, second } = @deal
  if goes_first {
    deal = Deal { dealt: dealt + 1, first: first.after(pile), second }
    Move { deal, lead: @lead + pile.size, went_first: true }
  } else {
    deal = Deal { dealt: dealt + 1, first, second: second.after(pile) }
    Move { deal, lead: @lead - pile.size, went_first: false }
  }
}

// Says for each pile whether it goes to the first side, or returns none if no division is
// acceptable. It may try `search_limit` moves beyond the one that each pile takes.
fn deal(piles: [Pile], size: Minimum, variety: Minimum, search_limit: Size) -> List<Bool>?
    fails Obstacle {
  proved require are_different(piles) and piles.size > 0
  proved require max(size, variety) <= headcount(piles) <= 1 << 56
  claim never panics
  claim if fails {
    fails :gave_up and most_deals(piles.size - 1) >= piles.size + search_limit
  }

  claim if succeeds {
    (result is not none) == any cut: Cut { divides(cut, piles, size, variety) }
  }

  claim if succeeds and result is some(path) {
    path.size == piles.size and every cut: Cut {
      if agrees(cut, piles, path, piles.size) { divides(cut, piles, size, variety) }
    }
  }

  stock = Stock.of(piles)
  empty = Needs { members: size, answers: variety }
  start = Move { deal: Deal { dealt: 0, first: empty, second: empty }, lead: 0, went_first: true }

  // Swapping the sides changes nothing, so the largest pile is only tried on the first.
  var moves: List<Move> = [start.then(piles[0], true)]
  var tried = Set<Deal>(), goes_first = List<Bool>()
  proof start_needs_a_division(start.deal, piles, size, variety)
  proof move_keeps_prospects(start.deal, moves[0], piles)
  proof move_stays_in_bounds(start, moves[0], stock, piles)
  while moves.pop() is some(move) {
    decreases (search_limit + piles.size - tried.size, moves.size)
    invariant tried.size <= search_limit + piles.size
    invariant every other in moves { other.is_in_bounds(stock, piles) }
    invariant tried.size + moves.sum(other => most_deals(piles.size - other.deal.dealt))
      <= most_deals(piles.size - 1)
    invariant nothing_is_missed(moves, tried, start.deal, piles)
    invariant every other in moves {
      1 <= other.deal.dealt <= min(piles.size, goes_first.size + 1)
    }

    invariant every other in moves { other.branches_off(goes_first, start.deal, piles) }
    invariant every j in 0..moves.size {
      every i in 0..j { moves[i].deal.dealt <= moves[j].deal.dealt }
    }

    proof stock_judges_rightly(stock, move.deal, piles)
    spec tried_before = tried
    prove nothing_is_missed(moves + [move], tried, start.deal, piles)
    if not stock.may_finish(move.deal) or not tried.add(move.deal) {
      proof skipping_misses_nothing(moves, move, tried, start.deal, piles)
      continue
    }

    if tried.size - piles.size > search_limit { fail :gave_up }

    spec was = goes_first
    goes_first.truncate(move.deal.dealt - 1)
    goes_first.push(move.went_first)
    proof path_turns(move, was, goes_first, moves, start.deal, piles)
    pile = piles.get(move.deal.dealt) else {
      proof path_is_a_cut(piles, goes_first)
      prove divides(:among(dealt_first(piles, goes_first)), piles, size, variety)
      return goes_first
    }

    // The smaller side's move goes on top, and so is tried first.
    is_first_smaller = move.lead <= 0
    prove headcount(piles[..move.deal.dealt]) <= headcount(piles)
    (to_larger, to_smaller) =
      (move.then(pile, not is_first_smaller), move.then(pile, is_first_smaller))
    proof move_stays_in_bounds(move, to_larger, stock, piles)
    proof move_stays_in_bounds(move, to_smaller, stock, piles)
    proof move_keeps_prospects(move.deal, to_larger, piles)
    proof move_keeps_prospects(move.deal, to_smaller, piles)
    proof branching_misses_nothing(
      moves, move, to_larger, to_smaller, tried_before, tried, start.deal, piles,
    )
    moves.push(to_larger)
    moves.push(to_smaller)
  }

  proof sides_can_be_swapped(piles, size, variety)
  none
}

// The cut puts just these categories first.
pub spec fn names(cut: Cut, categories: Set<Text>) -> Bool {
  cut is :among(chosen)
    and every category: Text { chosen.has(category) == categories.has(category) }
}
