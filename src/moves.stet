// A trunk as a series of moves from its butt to its tip, each of which uses some of the quotas.
// This also defines the most that such moves can fetch, which a Table works out.

import ./units { Amount, LengthCm, LogCents, max_length_cm, max_log_cents }

// An amount for each quota.
pub data Amounts { first: Amount, others: List<Amount> }

// Cutting a log, or wasting some wood. The next move is from `to_cm`.
pub data Move { to_cm: LengthCm, value_cents: LogCents, used: Amounts }

// Returns none if more is used of some quota than is left of it.
pub fn Amounts.minus(self, used: Amounts) -> Amounts? {
  proved require used.others.size == @others.size

  if used.first > @first { return none }
  Amounts { first: @first - used.first, others: try minus(@others, used.others) }
}

pub fn minus(left: [Amount], used: [Amount]) -> List<Amount>? {
  proved require used.size == left.size
  claim (result is not none) == is_within(used, left)
  claim if result is some(rest) { rest == less(left, used) }

  for q, amount in left {
    if used[q] > amount { return none }
  }

  List.filled_by(left.size, q => Amount(left[q] - used[q]))
}

pub spec fn is_within(used: [Amount], left: [Amount]) -> Bool {
  used.size == left.size and every q, amount in used { amount <= left[q] }
}

pub spec fn less(left: [Amount], used: [Amount]) -> [Amount] {
  opaque

  claim result.size == left.size
  claim if is_within(used, left) {
    every q, amount in result { amount == left[q] - used[q] }
  }

  if not is_within(used, left) { return left }
  range_list(0, left.size).map(q => Amount(left[q] - used[q]))
}

// The item at x has the moves from x cm. Each goes up the trunk, so the last item is empty.
pub spec fn are_moves(moves_at: [List<Move>], other_quotas: Int) -> Bool {
  1 <= moves_at.size <= max_length_cm + 1 and every at_cm, moves in moves_at {
    every move in moves {
      at_cm < move.to_cm < moves_at.size and move.used.others.size == other_quotas
    }
  }
}

pub spec fn Move.fits(self, first: Int, others: [Amount]) -> Bool {
  @used.first <= first and is_within(@used.others, others)
}

// The most that moves from `at_cm` up can fetch, with this much left of the quotas.
pub spec fn most_from(moves_at: [List<Move>], at_cm: Int, first: Int, others: [Amount]) -> Int {
  best_of(moves_at, at_cm, moves_at.get(at_cm)?.size else 0, first, others)
}

// The same, if they have to begin with one of the first `count` moves there.
pub spec fn best_of(
  moves_at: [List<Move>],
  at_cm: Int,
  count: Int,
  first: Int,
  others: [Amount],
) -> Int {
  claim 0 <= result <= max(moves_at.size - 1 - at_cm, 0) * max_log_cents
  decreases (moves_at.size - at_cm, count)

  if not (0 <= at_cm < moves_at.size and 0 < count <= moves_at[at_cm].size) { return 0 }
  move = moves_at[at_cm][count - 1]
  earlier = best_of(moves_at, at_cm, count - 1, first, others)
  if not (at_cm < move.to_cm < moves_at.size and move.fits(first, others)) { return earlier }

  rest = best_of(
    moves_at,
    move.to_cm,
    moves_at[move.to_cm].size,
    first - move.used.first,
    less(others, move.used.others),
  )
  max(earlier, move.value_cents + rest)
}

// What a move and the best ones after it fetch together.
pub spec fn Move.leads_to(self, moves_at: [List<Move>], first: Int, others: [Amount]) -> Int {
  @value_cents + most_from(moves_at, @to_cm, first - @used.first, less(others, @used.others))
}

// The index of the first move from `at_cm` that leads to the most.
pub spec fn choice(moves_at: [List<Move>], at_cm: Int, first: Int, others: [Amount]) -> Int? {
  (try moves_at.get(at_cm)).find_where(move => {
    move.fits(first, others)
      and move.leads_to(moves_at, first, others) == most_from(moves_at, at_cm, first, others)
  })
}
