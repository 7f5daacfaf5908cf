// Why the trail knows which answers each side has, though it's never cleared.
part of category_cut

// The side has the answer from one of the first `count` piles.
spec fn Trail.gave(self, is_first: Bool, answer: Text, count: Int) -> Bool {
  @givers[Int(is_first)].get(answer) is some(at) and at < count and @goes_first.get(at) == is_first
}

spec fn Trail.is_of(self, piles: [Pile]) -> Bool {
  every is_first: Bool {
    every answer: Text {
      if @givers[Int(is_first)].get(answer) is some(at) {
        at < piles.size and piles[at].answers.has(answer)
      }
    }
  }
}

spec fn Trail.starts_like(self, other: Trail, count: Int) -> Bool {
  every is_first: Bool {
    every answer: Text {
      every early in 0..=count {
        @gave(is_first, answer, early) == other.gave(is_first, answer, early)
      }
    }
  }
}

spec fn Needs.is_shown_by(self, trail: Trail, is_first: Bool) -> Bool {
  @answers == 0 or every answer: Text {
    @has(answer) == trail.gave(is_first, answer, trail.goes_first.size)
  }
}

spec fn Deal.is_shown_by(self, trail: Trail) -> Bool {
  @first.is_shown_by(trail, true) and @second.is_shown_by(trail, false)
}

// A side that needs answers has those that the trail gave it before this move, and the move's own.
spec fn Move.goes_on_from(self, trail: Trail, piles: [Pile]) -> Bool {
  opaque

  at = @deal.dealt - 1
  0 <= at < piles.size and every is_first: Bool {
    side = if is_first { @deal.first } else { @deal.second }
    side.answers == 0 or every answer: Text {
      side.has(answer)
        == (trail.gave(is_first, answer, at)
          or (is_first == @went_first and piles[at].answers.has(answer)))
    }
  }
}

proof fn move_goes_on(earlier: Deal, move: Move, trail: Trail, piles: [Pile]) {
  require earlier.dealt < piles.size, move.follows(earlier, piles[earlier.dealt])
  require earlier.is_shown_by(trail), trail.goes_first.size == earlier.dealt
  claim move.goes_on_from(trail, piles)
}

proof fn waiting_moves_go_on(waiting: [Move], was: Trail, now: Trail, count: Int, piles: [Pile]) {
  require now.starts_like(was, count)
  require every move in waiting {
    move.goes_on_from(was, piles) and move.deal.dealt <= count + 1
  }

  claim every move in waiting { move.goes_on_from(now, piles) }
}

// The rest is why a side's gains can be told by their turn. The log has what each side would have
// after a gain in each turn.

spec fn Needs.are_dated(self, earlier: Needs, turn: Int) -> Bool {
  @answers == 0
    or @gained_at == turn
    or (earlier.answers > 0 and @gained_at == earlier.gained_at and @gains == earlier.gains)
}

spec fn Needs.date_like(self, other: Needs) -> Bool {
  if min(@answers, other.answers) > 0 and @gained_at == other.gained_at { @gains == other.gains }
}

spec fn Move.is_dated(self, earlier: Deal, turn: Int) -> Bool {
  if @went_first {
    @deal.first.are_dated(earlier.first, turn) and @deal.second.stay(earlier.second)
  } else {
    @deal.first.stay(earlier.first) and @deal.second.are_dated(earlier.second, turn)
  }
}

spec fn Deal.is_in(self, log: [Deal]) -> Bool {
  (@first.answers == 0
      or (log.get(@first.gained_at) is some(then) and then.first.gains == @first.gains))
    and (@second.answers == 0
      or (log.get(@second.gained_at) is some(then) and then.second.gains == @second.gains))
}

spec fn entry_for(one: Move, other: Move) -> Deal {
  if one.went_first {
    Deal { ..one.deal, second: other.deal.second }
  } else {
    Deal { ..other.deal, second: one.deal.second }
  }
}

proof fn log_grows(log: [Deal], earlier: Deal, one: Move, other: Move) {
  require earlier.is_in(log), one.went_first != other.went_first
  require one.is_dated(earlier, log.size), other.is_dated(earlier, log.size)

  spec longer = log + [entry_for(one, other)]
  claim one.deal.is_in(longer) and other.deal.is_in(longer)
  claim every deal: Deal {
    if deal.is_in(log) { deal.is_in(longer) }
  }
}
