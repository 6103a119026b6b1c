// Says what a Table holds after each of its two passes.

part of table

// The first pass has found that `others` may be left at `at_cm`, with as little as `first`.
spec fn has_room(
  least_at: [Map<List<Amount>, Amount>],
  at_cm: Int,
  others: [Amount],
  first: Int,
) -> Bool {
  0 <= at_cm < least_at.size and least_at[at_cm].get(others) is some(least) and least <= first
}

// It has found what each of the moves would leave.
spec fn leads_on(
  least_at: [Map<List<Amount>, Amount>],
  moves: [Move],
  others: [Amount],
  least: Int,
) -> Bool {
  every move in moves {
    if is_within(move.used.others, others) {
      has_room(
        least_at,
        move.to_cm,
        less(others, move.used.others),
        max(least - move.used.first, 0),
      )
    }
  }
}

spec fn are_within(least_at: [Map<List<Amount>, Amount>], amounts: Amounts) -> Bool {
  every found in least_at {
    every others, least in found {
      others.size == amounts.others.size and least <= amounts.first
    }
  }
}

// Nothing that had been found is lost, and nothing has changed up to `at_cm`.
spec fn has_grown(
  before: [Map<List<Amount>, Amount>],
  after: [Map<List<Amount>, Amount>],
  at_cm: Int,
) -> Bool {
  before.size == after.size and every x, found in before {
    (x > at_cm or identical(after[x], found))
      and every others, least in found { has_room(after, x, others, least) }
  }
}

// The first pass has made every move that begins below `to_cm`.
spec fn is_reached(
  least_at: [Map<List<Amount>, Amount>],
  moves_at: [List<Move>],
  amounts: Amounts,
  to_cm: Int,
) -> Bool {
  to_cm <= least_at.size == moves_at.size
    and has_room(least_at, 0, amounts.others, amounts.first)
    and are_within(least_at, amounts)
    and every at_cm in 0..to_cm {
      every others, least in least_at[at_cm] { leads_on(least_at, moves_at[at_cm], others, least) }
    }
}

spec fn Row.at(self, first: Int) -> Int { @values[min(max(first - @least, 0), @values.size - 1)] }

spec fn Row.is_up_to(self, most: Int) -> Bool { @least + @values.size - 1 <= most }

// For each amount, the row has the best that begins with one of the first `count` moves.
spec fn Row.holds(
  self,
  moves_at: [List<Move>],
  at_cm: Int,
  count: Int,
  others: [Amount],
  most: Int,
) -> Bool {
  @is_up_to(most) and every first in @least..most + 1 {
    @at(first) == best_of(moves_at, at_cm, count, first, others)
  }
}

spec fn are_rows(
  rows: Map<List<Amount>, Row>,
  found: Map<List<Amount>, Amount>,
  moves_at: [List<Move>],
  at_cm: Int,
  most: Int,
) -> Bool {
  0 <= at_cm < moves_at.size and every others, least in found {
    rows.get(others) is some(row)
      and row.least == least
      and row.holds(moves_at, at_cm, moves_at[at_cm].size, others, most)
  }
}

spec fn Table.is_solved_from(self, from_cm: Int) -> Bool {
  are_moves(@moves_at, @amounts.others.size)
    and is_reached(@least_at, @moves_at, @amounts, @moves_at.size)
    and @rows_at.size == @moves_at.size
    and from_cm >= 0
    and every at_cm in from_cm..@moves_at.size {
      are_rows(@rows_at[at_cm], @least_at[at_cm], @moves_at, at_cm, @amounts.first)
    }
}
