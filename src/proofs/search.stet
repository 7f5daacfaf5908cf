// Why the search's answer is right.
part of category_cut

// The cut puts the first `count` piles where the list says.
spec fn agrees(cut: Cut, piles: [Pile], goes_first: [Bool], count: Int) -> Bool {
  count <= min(piles.size, goes_first.size)
    and every at in 0..count { goes_first[at] == takes(cut, piles[at]) }
}

// The move branches off from the trail in `goes_first`, so any cut that takes that way and then
// finishes its deal is acceptable.
spec fn Move.branches_off(self, goes_first: [Bool], start: Deal, piles: [Pile]) -> Bool {
  opaque

  1 <= @deal.dealt <= min(piles.size, goes_first.size + 1) and every cut: Cut {
    if agrees(cut, piles, goes_first, @deal.dealt - 1)
        and takes(cut, piles[@deal.dealt - 1]) == @went_first
        and @deal.is_finished_by(cut, piles) {
      start.is_finished_by(cut, piles)
    }
  }
}

proof fn trail_turns(
  move: Move,
  was: [Bool],
  now: [Bool],
  waiting: [Move],
  start: Deal,
  piles: [Pile],
) {
  require move.branches_off(was, start, piles),
    now == was[..move.deal.dealt - 1] + [move.went_first]
  require every other in waiting {
    other.branches_off(was, start, piles) and other.deal.dealt <= move.deal.dealt
  }

  claim every other in waiting { other.branches_off(now, start, piles) }
  claim every cut: Cut {
    if agrees(cut, piles, now, now.size) and move.deal.is_finished_by(cut, piles) {
      start.is_finished_by(cut, piles)
    }
  }
}

spec fn dealt_first(piles: [Pile], goes_first: [Bool]) -> [Text] {
  claim every category: Text {
    result.has(category) == any at in 0..min(piles.size, goes_first.size) {
      goes_first[at] and piles[at].category == category
    }
  }

  last = piles.last() else return []
  earlier = dealt_first(piles[..piles.size - 1], goes_first)
  if goes_first.get(piles.size - 1) == true { earlier + [last.category] } else { earlier }
}

proof fn trail_is_a_cut(piles: [Pile], goes_first: [Bool]) {
  require are_different(piles), goes_first.size == piles.size
  claim agrees(:among(dealt_first(piles, goes_first)), piles, goes_first, piles.size)
}

// How many piles are dealt in the deepest of these moves that the cut finishes, or else 0.
spec fn deepest(moves: [Move], cut: Cut, piles: [Pile]) -> Int {
  claim result >= 0

  last = moves.last() else return 0
  earlier = deepest(moves[..moves.size - 1], cut, piles)
  if last.deal.is_finished_by(cut, piles) { max(earlier, last.deal.dealt) } else { earlier }
}

// Every acceptable cut finishes one of the waiting moves. If it also finishes a deal that has been
// tried, it finishes a deeper move, which is why that deal needn't be tried again.
spec fn nothing_is_missed(
  moves: [Move],
  tried: Map<Outline, Deal>,
  start: Deal,
  piles: [Pile],
) -> Bool {
  opaque

  every cut: Cut {
    depth = deepest(moves, cut, piles)
    (if piles.first() is some(largest)
        and takes(cut, largest)
        and start.is_finished_by(cut, piles) {
      depth > 0
    })
      and every outline: Outline {
        if tried.get(outline) is some(deal) and deal.is_finished_by(cut, piles) {
          depth > deal.dealt
        }
      }
  }
}

proof fn skipping_misses_nothing(
  moves: [Move],
  move: Move,
  tried: Map<Outline, Deal>,
  start: Deal,
  piles: [Pile],
) {
  require nothing_is_missed(moves + [move], tried, start, piles)
  require every cut: Cut { not move.deal.is_finished_by(cut, piles) }
  claim nothing_is_missed(moves, tried, start, piles)

  prove every cut: Cut {
    deepest(moves + [move], cut, piles) == deepest(moves, cut, piles)
  }
}

proof fn repeating_misses_nothing(
  moves: [Move],
  move: Move,
  outline: Outline,
  tried: Map<Outline, Deal>,
  start: Deal,
  piles: [Pile],
) {
  require nothing_is_missed(moves + [move], tried, start, piles)
  require tried.get(outline) is some(earlier) and move.deal.includes(earlier)
  claim nothing_is_missed(moves, tried, start, piles)

  repeat_has_no_new_prospects(move.deal, tried[outline], piles)
  prove every cut: Cut {
    deepest(moves + [move], cut, piles) == deepest(moves, cut, piles)
  }
}

proof fn branching_misses_nothing(
  moves: [Move],
  move: Move,
  one: Move,
  other: Move,
  tried_before: Map<Outline, Deal>,
  tried: Map<Outline, Deal>,
  start: Deal,
  piles: [Pile],
) {
  require nothing_is_missed(moves + [move], tried_before, start, piles)
  require every outline: Outline {
    tried.get(outline) == tried_before.get(outline) or tried.get(outline) == move.deal
  }

  require move.deal.dealt < piles.size, one.went_first != other.went_first
  require one.follows(move.deal, piles[move.deal.dealt]),
    other.follows(move.deal, piles[move.deal.dealt])
  claim nothing_is_missed(moves + [one] + [other], tried, start, piles)

  move_keeps_prospects(move.deal, one, piles)
  move_keeps_prospects(move.deal, other, piles)
  prove every cut: Cut {
    reach = if move.deal.is_finished_by(cut, piles) { move.deal.dealt + 1 } else { 0 }
    deepest(moves + [one] + [other], cut, piles) >= max(deepest(moves + [move], cut, piles), reach)
  }
}

// The categories that the cut puts second.
spec fn left_by(cut: Cut, piles: [Pile]) -> [Text] {
  claim every pile in piles { takes(cut, pile) or result.has(pile.category) }
  claim every category in result { not (cut is :among(chosen) and chosen.has(category)) }

  last = piles.last() else return []
  earlier = left_by(cut, piles[..piles.size - 1])
  if takes(cut, last) { earlier } else { earlier + [last.category] }
}

// This is why the largest pile is only tried on the first side.
proof fn sides_can_be_swapped(piles: [Pile], size: Int, variety: Int) {
  require piles.size > 0
  require every cut: Cut {
    not (takes(cut, piles[0]) and divides(cut, piles, size, variety))
  }

  claim every cut: Cut { not divides(cut, piles, size, variety) } by {
    swapped = Cut.among(left_by(cut, piles))
    prove every pile in piles { takes(swapped, pile) != takes(cut, pile) }
    prove share(swapped, true, piles) == share(cut, false, piles)
    prove share(swapped, false, piles) == share(cut, true, piles)
    prove divides(swapped, piles, size, variety) == divides(cut, piles, size, variety)
  }
}

// The most unfinished deals that a move can lead to, counting its own, with this many piles left.
spec fn most_deals(piles_left: Int) -> Int {
  claim result >= 0 and if piles_left >= 0 { result + 1 == 1 << piles_left }

  if piles_left <= 0 { 0 } else { 1 + 2 * most_deals(piles_left - 1) }
}
