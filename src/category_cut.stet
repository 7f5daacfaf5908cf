// Chooses how to divide a group's categories between two sides.
//
// Categories have no order, so any division of them is a cut. They're dealt out largest first, each
// to the smaller side, which ends near the middle. If that isn't acceptable, the search backs up
// and moves the smallest ones first. Finding an acceptable division is NP-hard in general, which is
// why the search has a limit.
part proofs/piles, proofs/deals, proofs/trails, proofs/search

import xxh
import ./column { Column }
import ./cut as cutting { Cut, has_one_value, is_true_obstacle, may_outlast }
import ./minimums {
  Minimum, Minimums, answers_given, has_no_repeats, is_given, part_is_no_larger, variety_of,
}
import ./obstacle { Obstacle }

// The members that have one category. Each of its answers is listed once.
type Pile { category: Text, size: Size, answers: Frozen<List<Text>> }
  claim has_no_repeats(@answers.value)

// Returns the categories on the side that has the largest one.
pub fn division(
  categories: [Text],
  members: [Size],
  minimums: Minimums,
  search_limit: Size,
) -> Set<Text> fails Obstacle {
  spec column = Column.categories(categories)
  proved require column.has_values_of(members) and minimums.has_answers_of(members)
  proved require minimums.are_met_by(members)
  claim never panics
  claim if succeeds {
    every cut: Cut {
      if names(cut, result) { cut.is_acceptable(column, members, minimums) }
    }
  }

  claim if fails :gave_up { may_outlast(search_limit, column, members) }
  claim (fails :one_value) == has_one_value(column, members)
  claim if fails obstacle { is_true_obstacle(obstacle, column, members, minimums) }

  piles = piles_of(categories, members, minimums.answers)
  proof cuts_go_by_piles(piles, column, categories, members, minimums)
  proof each_category_has_a_pile(piles, categories, members, minimums.answers)
  if piles.size < 2 { fail :one_value }

  // Size is tried alone first, to tell which minimum is in the way.
  if deal(piles, minimums.size, 1, search_limit) is none { fail :too_small }
  if not has_answers_for_two(piles, minimums.variety) { fail :too_alike }
  goes_first = deal(piles, minimums.size, minimums.variety, search_limit) else fail :too_alike

  var first = Set<Text>()
  for at, pile in piles {
    invariant every place, other in piles {
      first.has(other.category) == (place < at and goes_first[place])
    }

    if goes_first[at] { first.add(pile.category) }
  }

  first
}

// Ties are broken by name, so that the order of the records doesn't matter.
fn piles_of(categories: [Text], members: [Size], answers: [Text]) -> List<Pile> {
  proved require every member in members { member < categories.size and member < answers.size }
  claim are_piles_of(result, categories, members, answers) and are_different(result)

  groups = members.group_by(member => categories[member][..])
  prove every category, holders in groups {
    holders == members.filter(member => categories[member][..] == category)
  }

  prove every category, holders in groups { holders == holders_of(category, categories, members) }
  var piles = groups.map((category, holders) => Pile {
    category,
    size: holders.size,
    answers: Frozen.of(different_answers(holders, answers)),
  })

  prove are_different(piles)
  prove every pile in piles { pile.is_of(categories, members, answers) }
  prove every member in members { is_piled(member, piles, categories) }
  spec unsorted = piles
  piles.sort_by(pile => (-pile.size, pile.category[..]))
  proof piles_can_be_reordered(unsorted, piles, categories, members, answers)
  piles
}

fn different_answers(members: [Size], answers: [Text]) -> List<Text> {
  claim has_no_repeats(result)
  claim every answer: Text { result.has(answer) == is_given(answer, answers, members) }

  var seen = Set<Text>()
  for at, member in members {
    invariant every answer: Text { seen.has(answer) == is_given(answer, answers, members[..at]) }

    seen.add(answers[member])
  }

  seen.keys()
}

// An answer can only count for both sides if it's in two piles. This spares the search its
// commonest hopeless case, where a rare answer is all in one category.
fn has_answers_for_two(piles: [Pile], variety: Minimum) -> Bool {
  claim result or every cut: Cut {
    answers_in(share(cut, true, piles)).size < variety
      or answers_in(share(cut, false, piles)).size < variety
  }

  var pile_counts = Map<Text, Int>()
  for at, pile in piles {
    invariant every answer: Text {
      (pile_counts.get(answer) else 0) == count_with(answer, piles[..at])
    }

    for place, answer in pile.answers {
      invariant every other: Text {
        (pile_counts.get(other) else 0)
          == count_with(other, piles[..at]) + Int(pile.answers[..place].has(other))
      }

      pile_counts.increment(answer)
    }
  }

  prove every cut: Cut {
    answers_in(share(cut, true, piles)).size + answers_in(share(cut, false, piles)).size
      <= pile_counts.entry_list().sum(entry => min(entry.value, 2))
  } by {
    answers_count_twice_at_most(cut, piles, pile_counts)
  }

  pile_counts.values().sum(count => min(count, 2)) / 2 >= variety
}

// The answers of the piles that brought a side something new, latest first. They're shared with the
// piles and with earlier deals, so a deal takes the same room however many answers its sides have.
data Gains { latest: Frozen<List<Text>>, earlier: Frozen<Gains>? }

// What a side still lacks. It only remembers its answers while it needs more, so that sides with
// the same prospects are alike, and the search can skip all but one of them.
data Needs {
  members: Size,
  answers: Size = 0,
  spare: Int = 0,  // How many more new answers the piles that are left have than it needs.
  gains: Frozen<Gains>? = none,
  gained_at: Int = 0,  // The turn of its latest gain. A side has one gain to try in a turn.
  digest: u64 = 0,     // A hash of its answers that doesn't depend on their order.
}

fn Needs.after_getting(self, pile: Pile, turn: Int, trail: Trail, is_first: Bool) -> Needs {
  proved require @is_shown_by(trail, is_first)
  claim never panics
  claim result.follow(self, pile) and result.are_dated(self, turn)

  members = max(@members - pile.size, 0)
  if @answers == 0 { return Needs { members } }

  new_answers = pile.answers.filter(answer => not trail.gives(is_first, answer))
  prove new_answers.size == @count_new(pile.answers)
  if new_answers.size >= @answers { return Needs { members } }
  if new_answers.is_empty() { return Needs { ..self, members } }

  var digest = @digest
  for answer in new_answers { digest ^= xxh.xxh64(answer) }
  gains = Frozen.of(Gains { latest: pile.answers, earlier: @gains })
  Needs {
    members,
    answers: @answers - new_answers.size,
    spare: @spare,
    gains,
    gained_at: turn,
    digest,
  }
}

// `last_chances` are the answers that are in the other side's new pile, and in no later one.
fn Needs.after_missing(self, last_chances: [Text], trail: Trail, is_first: Bool) -> Needs {
  proved require @is_shown_by(trail, is_first) and @spare >= -(1 << 60)
  claim never panics
  claim result.miss(self, last_chances)

  if @answers == 0 { return self }
  lost = last_chances.count(answer => not trail.gives(is_first, answer))
  Needs { ..self, spare: @spare - lost }
}

// Whether this side of the trail's deal needs as much as the earlier one, and has all of its
// answers.
fn Needs.repeat(self, earlier: Needs, trail: Trail, is_first: Bool) -> Bool {
  proved require @is_shown_by(trail, is_first) and @date_like(earlier)
  claim never panics
  claim if result { @include(earlier) }

  if @members != earlier.members or @answers != earlier.answers { return false }
  if @answers == 0 or @gained_at == earlier.gained_at { return true }

  var left = earlier.gains
  while left is some(gains) {
    decreases chain_length(left)
    invariant every answer in gained(earlier.gains) { gained(left).has(answer) or @has(answer) }

    if gains.latest.any(answer => not trail.gives(is_first, answer)) { return false }
    left = gains.earlier
  }

  true
}

// What's in the piles that are left, after any number of them have been dealt. `last_chances` has
// each pile's answers that are in no later pile.
data Stock { members: List<Size>, last_chances: List<List<Text>>, answer_count: Size }

fn Stock.of(piles: [Pile]) -> Stock {
  proved require headcount(piles) <= 1 << 56
  claim never panics
  claim result.is_of(piles) and result.answer_count == answers_in(piles).size

  var members = List.filled(piles.size + 1, Size(0))
  var last_chances = List.filled(piles.size, List<Text>()), later = Set<Text>()
  for at, pile in reverse piles {
    invariant members.size == piles.size + 1 and last_chances.size == piles.size
    invariant every from in at..=piles.size { members[from] == headcount(piles[from..]) }
    invariant every place in at..piles.size {
      are_last_chances(last_chances[place], piles[place..])
    }

    invariant every answer: Text { later.has(answer) == answers_in(piles[at..]).has(answer) }

    prove headcount(piles[at + 1..]) + pile.size <= headcount(piles)
    members[at] = members[at + 1] + pile.size
    last_chances[at] = pile.answers.filter(answer => not later.has(answer))
    later.extend(last_chances[at])
  }

  proof part_is_no_larger(later.keys(), answers_in(piles))
  proof part_is_no_larger(answers_in(piles), later.keys())
  Stock { members, last_chances, answer_count: later.size }
}

// False if the rest of the piles can't make both sides acceptable. It's exact once all are dealt.
fn Stock.may_finish(self, deal: Deal) -> Bool {
  proved require deal.dealt < @members.size
  claim never panics
  claim result == @covers(deal)

  deal.first.members <= @members[deal.dealt] - deal.second.members
    and deal.first.spare >= 0
    and deal.second.spare >= 0
}

// The two sides, after some of the piles have been dealt.
data Deal { dealt: Size, first: Needs, second: Needs }

// Deals that leave the same needs have the same outline, and others almost never do.
data Outline { dealt: Size, members: (Size, Size), digests: (u64, u64) }

fn Deal.outline(self) -> Outline {
  Outline {
    dealt: @dealt,
    members: (@first.members, @second.members),
    digests: (@first.digest, @second.digest),
  }
}

// Digests can collide, so a deal is only skipped once its answers have been compared.
fn Deal.repeats(self, earlier: Deal, trail: Trail) -> Bool {
  proved require @is_shown_by(trail)
  proved require @first.date_like(earlier.first) and @second.date_like(earlier.second)
  claim never panics
  claim if result { @includes(earlier) }

  @dealt == earlier.dealt
    and @first.repeat(earlier.first, trail, true)
    and @second.repeat(earlier.second, trail, false)
}

// A deal to try. `lead` is how many more members the first side has than the second.
data Move { deal: Deal, lead: Int, went_first: Bool }

// `turn` numbers the deals that the search goes on from.
fn Move.then(
  self,
  pile: Pile,
  last_chances: [Text],
  goes_first: Bool,
  turn: Int,
  trail: Trail,
) -> Move {
  proved require @lead.abs() <= 1 << 56 and @deal.dealt < 1 << 56
  proved require @deal.is_shown_by(trail)
    and min(@deal.first.spare, @deal.second.spare) >= -(1 << 60)
  claim never panics
  claim (result.lead - @lead).abs() == pile.size
  claim result.follows(@deal, pile) and result.keeps_count(@deal, last_chances)
  claim result.is_dated(@deal, turn)
  claim result.went_first == goes_first and result.deal.dealt == @deal.dealt + 1

  if goes_first {
    first = @deal.first.after_getting(pile, turn, trail, true)
    second = @deal.second.after_missing(last_chances, trail, false)
    Move {
      deal: Deal { dealt: @deal.dealt + 1, first, second },
      lead: @lead + pile.size,
      went_first: true,
    }
  } else {
    first = @deal.first.after_missing(last_chances, trail, true)
    second = @deal.second.after_getting(pile, turn, trail, false)
    Move {
      deal: Deal { dealt: @deal.dealt + 1, first, second },
      lead: @lead - pile.size,
      went_first: false,
    }
  }
}

// Where each pile went in the deal that's being tried, and which pile gave a side each answer. An
// entry only counts while its pile is on that side, so backing up needn't remove any.
data Trail { goes_first: List<Bool> = [], givers: [Map<Text, Size>; 2] }

fn Trail.gives(self, is_first: Bool, answer: Str) -> Bool {
  @givers[Int(is_first)].get(answer) is some(at) and @goes_first.get(at) == is_first
}

// Backs up to where the move branches off, and makes it.
fn Trail.make(edit self, move: Move, piles: [Pile]) {
  proved require 1 <= move.deal.dealt <= min(piles.size, @goes_first.size + 1)
  proved require @is_of(piles) and move.goes_on_from(self, piles)
  claim never panics
  claim @goes_first == (old @goes_first)[..move.deal.dealt - 1] + [move.went_first]
  claim @is_of(piles) and move.deal.is_shown_by(self)
  claim @starts_like(old self, move.deal.dealt - 1)

  at = move.deal.dealt - 1
  @goes_first.truncate(at)
  side = if move.went_first { move.deal.first } else { move.deal.second }
  if side.answers > 0 {
    for place, answer in piles[at].answers {
      invariant @goes_first == (old @goes_first)[..at] and @is_of(piles)
      invariant @starts_like(old self, at)
      invariant every done in piles[at].answers[..place] {
        @gives(move.went_first, done) or @givers[Int(move.went_first)].get(done) == at
      }

      if not @gives(move.went_first, answer) { @givers[Int(move.went_first)][answer] = at }
    }
  }

  @goes_first.push(move.went_first)
}

// Says for each pile whether it goes to the first side, or returns none if no division is
// acceptable. It may try `search_limit` moves beyond the one that each pile takes.
fn deal(piles: [Pile], size: Minimum, variety: Minimum, search_limit: Size) -> List<Bool>?
    fails Obstacle {
  proved require are_different(piles) and piles.size > 0
  proved require max(size, variety) <= headcount(piles) <= 1 << 56
  claim never panics
  claim if fails {
    fails :gave_up and most_deals(piles.size - 1) >= piles.size + search_limit
  }

  claim if succeeds {
    (result is not none) == any cut: Cut { divides(cut, piles, size, variety) }
  }

  claim if succeeds and result is some(goes_first) {
    goes_first.size == piles.size and every cut: Cut {
      if agrees(cut, piles, goes_first, piles.size) { divides(cut, piles, size, variety) }
    }
  }

  stock = Stock.of(piles)
  empty = Needs { members: size, answers: variety, spare: stock.answer_count - variety }
  start = Move { deal: Deal { dealt: 0, first: empty, second: empty }, lead: 0, went_first: true }
  proof start_needs_a_division(start.deal, piles, size, variety)

  // Swapping the sides changes nothing, so the largest pile is only tried on the first.
  var trail = Trail { givers: [Map(), Map()] }
  var moves: List<Move> = [start.then(piles[0], stock.last_chances[0], true, 1, trail)]
  var tried = Map<Outline, Deal>(), move_count = 0
  proof move_keeps_prospects(start.deal, moves[0], piles)
  proof move_stays_in_bounds(start, moves[0], stock, piles)
  proof move_goes_on(start.deal, moves[0], trail, piles)
  spec var log: List<Deal> = [start.deal, moves[0].deal]
  while moves.pop() is some(move) {
    decreases (search_limit + piles.size - move_count, moves.size)
    invariant 0 <= move_count <= search_limit + piles.size
    invariant every other in moves { other.is_in_bounds(piles) }
    invariant move_count + moves.sum(other => most_deals(piles.size - other.deal.dealt))
      <= most_deals(piles.size - 1)
    invariant nothing_is_missed(moves, tried, start.deal, piles)
    invariant every other in moves {
      1 <= other.deal.dealt <= min(piles.size, trail.goes_first.size + 1)
    }

    invariant every other in moves { other.branches_off(trail.goes_first, start.deal, piles) }
    invariant trail.is_of(piles) and every other in moves { other.goes_on_from(trail, piles) }
    invariant log.size == move_count + 2 and every other in moves { other.deal.is_in(log) }
    invariant every key: Outline {
      if tried.get(key) is some(other) { other.is_in(log) }
    }

    invariant every j in 0..moves.size {
      every i in 0..j { moves[i].deal.dealt <= moves[j].deal.dealt }
    }

    proof stock_judges_rightly(stock, move, piles)
    prove nothing_is_missed(moves + [move], tried, start.deal, piles)
    if not stock.may_finish(move.deal) {
      proof skipping_misses_nothing(moves, move, tried, start.deal, piles)
      continue
    }

    spec was = trail
    trail.make(move, piles)
    proof trail_turns(move, was.goes_first, trail.goes_first, moves, start.deal, piles)
    proof waiting_moves_go_on(moves, was, trail, move.deal.dealt - 1, piles)
    outline = move.deal.outline()
    if tried.get(outline) is some(earlier) and move.deal.repeats(earlier, trail) {
      proof repeating_misses_nothing(moves, move, outline, tried, start.deal, piles)
      continue
    }

    spec tried_before = tried
    tried[outline] = move.deal
    move_count += 1
    if move_count - piles.size > search_limit { fail :gave_up }

    pile = piles.get(move.deal.dealt) else {
      proof trail_is_a_cut(piles, trail.goes_first)
      return trail.goes_first
    }

    // The smaller side's move goes on top, and so is tried first.
    is_first_smaller = move.lead <= 0
    prove headcount(piles[..move.deal.dealt]) <= headcount(piles)
    last_chances = stock.last_chances[move.deal.dealt]
    to_larger = move.then(pile, last_chances, not is_first_smaller, move_count + 1, trail)
    to_smaller = move.then(pile, last_chances, is_first_smaller, move_count + 1, trail)
    proof move_stays_in_bounds(move, to_larger, stock, piles)
    proof move_stays_in_bounds(move, to_smaller, stock, piles)
    proof move_keeps_prospects(move.deal, to_larger, piles)
    proof move_keeps_prospects(move.deal, to_smaller, piles)
    proof move_goes_on(move.deal, to_larger, trail, piles)
    proof move_goes_on(move.deal, to_smaller, trail, piles)
    proof branching_misses_nothing(
      moves, move, to_larger, to_smaller, tried_before, tried, start.deal, piles,
    )
    proof log_grows(log, move.deal, to_larger, to_smaller)
    spec log = log + [entry_for(to_larger, to_smaller)]
    moves.push(to_larger)
    moves.push(to_smaller)
  }

  proof sides_can_be_swapped(piles, size, variety)
  none
}

// The cut puts just these categories first.
pub spec fn names(cut: Cut, categories: Set<Text>) -> Bool {
  cut is :among(chosen)
    and every category: Text { chosen.has(category) == categories.has(category) }
}
