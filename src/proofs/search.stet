// Why the search's answer is right.
part of category_cut

// The cut puts the first `count` piles where the list says.
spec fn agrees(cut: Cut, piles: [Pile], goes_first: [Bool], count: Int) -> Bool {
  count <= min(piles.size, goes_first.size)
    and every at in 0..count { goes_first[at] == takes(cut, piles[at]) }
}

// The move branches off from the path in `goes_first`, so any cut that takes that way and then
// finishes its deal is acceptable.
spec fn Move.branches_off(self, goes_first: [Bool], start: Deal, piles: [Pile]) -> Bool {
  opaque

  1 <= @deal.dealt <= min(piles.size, goes_first.size + 1) and every cut: Cut {
    if agrees(cut, piles, goes_first, @deal.dealt - 1)
        and takes(cut, piles[@deal.dealt - 1]) == @went_first
        and @deal.is_finished_by(cut, piles) {
      start.is_finished_by(cut, piles)
    }
  }
}

proof fn path_turns(
  move: Move,
  was: [Bool],
  now: [Bool],
  waiting: [Move],
  start: Deal,
  piles: [Pile],
) {
  require move.branches_off(was, start, piles),
    now == was[..move.deal.dealt - 1] + [move.went_first]
  require every other in waiting {
    other.branches_off(was, start, piles) and other.deal.dealt <= move.deal.dealt
  }

  claim every other in waiting { other.branches_off(now, start, piles) }
  claim every cut: Cut {
    if agrees(cut, piles, now, now.size) and move.deal.is_finished_by(cut, piles) {
      start.is_finished_by(cut, piles)
    }
  }
}
