// Chooses how to divide a group's categories between two sides.
//
// Categories have no order, so any division of them is a cut. They're dealt out largest first, each
// to the smaller side, which ends near the middle. If that isn't acceptable, the search backs up
// and moves the smallest ones first. Finding an acceptable division is NP-hard in general, which is
// why the search has a limit.
part proofs/piles

import ./column { Column }
import ./cut as cutting { Cut, has_one_value, is_true }
import ./minimums {
  Minimum, Minimums, Obstacle, answers_given, has_no_repeats, is_given, part_is_no_larger,
  variety_of,
}

// The members that have one category. Its answers are sorted, and each is listed once.
type Pile { category: Text, size: Size, answers: List<Text> }
  claim has_no_repeats(@answers)

// Returns the categories on the side that has the largest one.
pub fn division(
  categories: [Text],
  members: [Size],
  minimums: Minimums,
  search_limit: Size,
) -> Set<Text> fails Obstacle {
  spec column = Column.categories(categories)
  proved require column.has_values_of(members) and minimums.has_answers_of(members)
  claim (fails :one_value) == has_one_value(column, members)

  piles = piles_of(categories, members, minimums.answers)
  proof cuts_go_by_piles(piles, column, categories, members, minimums)
  if piles.size < 2 { fail :one_value }

  // Size is tried alone first, to tell which minimum is in the way.
  if deal(piles, minimums.size, 1, search_limit) is none { fail :too_small }
  if not has_answers_for_two(piles, minimums.variety) { fail :too_alike }
  goes_first = deal(piles, minimums.size, minimums.variety, search_limit) else fail :too_alike

  var first = Set<Text>()
  for at, pile in piles {
    if goes_first[at] { first.add(pile.category) }
  }

  first
}

// Ties are broken by name, so that the order of the records doesn't matter.
fn piles_of(categories: [Text], members: [Size], answers: [Text]) -> List<Pile> {
  proved require every member in members { member < categories.size and member < answers.size }
  claim are_piles_of(result, categories, members, answers)

  groups = members.group_by(member => categories[member][..])
  prove every category, holders in groups {
    holders == members.filter(member => categories[member][..] == category)
  }

  prove every category, holders in groups { holders == holders_of(category, categories, members) }
  var piles = groups.map((category, holders) => Pile {
    category,
    size: holders.size,
    answers: different_answers(holders, answers),
  })

  prove are_different(piles)
  prove every pile in piles { pile.is_of(categories, members, answers) }
  prove every member in members { is_piled(member, piles, categories) }
  piles.sort_by(pile => (-pile.size, pile.category[..]))
  piles
}

fn different_answers(members: [Size], answers: [Text]) -> List<Text> {
  claim has_no_repeats(result)
  claim every answer: Text { result.has(answer) == is_given(answer, answers, members) }

  var seen = Set<Text>()
  for at, member in members {
    invariant every answer: Text { seen.has(answer) == is_given(answer, answers, members[..at]) }

    seen.add(answers[member])
  }

  seen.keys().sorted()
}

// An answer can only count for both sides if it's in two piles. This spares the search its
// commonest hopeless case, where a rare answer is all in one category.
fn has_answers_for_two(piles: [Pile], variety: Minimum) -> Bool {
  var pile_counts = Map<Text, Int>()
  for pile in piles {
    for answer in pile.answers { pile_counts.increment(answer) }
  }

  pile_counts.values().sum(count => min(count, 2)) / 2 >= variety
}

// What a side still lacks. It only remembers its answers while it needs more, so that sides with
// the same prospects are equal, and the search can skip all but one of them.
data Needs { members: Size, answers: Size, has: List<Text> = [] }

fn Needs.after(self, pile: Pile) -> Needs {
  members = max(@members - pile.size, 0)
  if @answers == 0 { return Needs { members, answers: 0 } }

  new_answers = pile.answers.filter(answer => not @has.has(answer))
  if new_answers.size >= @answers { return Needs { members, answers: 0 } }
  Needs { members, answers: @answers - new_answers.size, has: (@has + new_answers).sorted() }
}

// What's in the piles that are left, after any number of them have been dealt.
data Stock { members: List<Size>, answers: List<Size>, last_pile_with: Map<Text, Size> }

fn Stock.of(piles: [Pile]) -> Stock {
  var stock = Stock {
    members: List.filled(piles.size + 1, 0),
    answers: List.filled(piles.size + 1, 0),
    last_pile_with: Map(),
  }

  for at, pile in reverse piles {
    for answer in pile.answers { _ = stock.last_pile_with.get_or_insert(answer, at) }
    stock.members[at] = stock.members[at + 1] + pile.size
    stock.answers[at] = stock.last_pile_with.size
  }

  stock
}

// False if the rest of the piles can't make both sides acceptable. It's exact once all are dealt.
fn Stock.may_finish(self, deal: Deal) -> Bool {
  deal.first.members <= @members[deal.dealt] - deal.second.members
    and deal.first.answers <= @answers_new_to(deal.first, deal.dealt)
    and deal.second.answers <= @answers_new_to(deal.second, deal.dealt)
}

fn Stock.answers_new_to(self, side: Needs, dealt: Size) -> Int {
  @answers[dealt] - side.has.count(answer => @last_pile_with[answer] >= dealt)
}

// The two sides, after some of the piles have been dealt.
data Deal { dealt: Size, first: Needs, second: Needs }

// A deal to try. `lead` is how many more members the first side has than the second.
data Move { deal: Deal, lead: Int, went_first: Bool }

fn Move.then(self, pile: Pile, goes_first: Bool) -> Move {
  Deal { dealt, first, second } = @deal
  if goes_first {
    deal = Deal { dealt: dealt + 1, first: first.after(pile), second }
    Move { deal, lead: @lead + pile.size, went_first: true }
  } else {
    deal = Deal { dealt: dealt + 1, first, second: second.after(pile) }
    Move { deal, lead: @lead - pile.size, went_first: false }
  }
}

// Says for each pile whether it goes to the first side, or returns none if no division is
// acceptable. It may try `search_limit` moves beyond the one that each pile takes.
fn deal(piles: [Pile], size: Minimum, variety: Minimum, search_limit: Size) -> List<Bool>?
    fails Obstacle {
  stock = Stock.of(piles)
  empty = Needs { members: size, answers: variety }
  start = Move { deal: Deal { dealt: 0, first: empty, second: empty }, lead: 0, went_first: true }

  // Swapping the sides changes nothing, so the largest pile is only tried on the first.
  var moves: List<Move> = [start.then(piles[0], true)]
  var tried = Set<Deal>(), goes_first = List<Bool>()
  while moves.pop() is some(move) {
    if not stock.may_finish(move.deal) or not tried.add(move.deal) { continue }
    if tried.size - piles.size > search_limit { fail :gave_up }

    goes_first.truncate(move.deal.dealt - 1)
    goes_first.push(move.went_first)
    pile = piles.get(move.deal.dealt) else return goes_first

    // The smaller side's move goes on top, and so is tried first.
    is_first_smaller = move.lead <= 0
    moves.push(move.then(pile, not is_first_smaller))
    moves.push(move.then(pile, is_first_smaller))
  }

  none
}
