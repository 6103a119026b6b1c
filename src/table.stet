// Works out the most that the wood above each position can fetch, for whatever may be left of some
// quotas there. The first quota gets a row of values, one for each amount. The others are the key
// to that row, and only those that some plan really leaves are in the table.
//
// So its size depends on how much a trunk can deliver, and not on how many plans are nearly as good
// as each other, which can be millions on a trunk that swells and shrinks.

part proofs/table

import ./budget { Budget, TooLarge, steps_to_keep_number }
import ./moves { Amounts, Move, are_moves, best_of, choice, is_within, less, minus, most_from }
import ./units { Amount, LengthCm, PlanCents, max_plan_cents }

pub type Table {
  moves_at: [List<Move>],
  // What there is of each quota at the butt.
  amounts: read Amounts,
  // For each position, what can be left of the other quotas, and with that how little of the first.
  least_at: List<Map<List<Amount>, Amount>>,
  rows_at: List<Map<List<Amount>, Row>>,
}

// The values for each amount of the first quota from `least` up. No plan leaves less than that, and
// more than the row has room for is no help.
type Row { least: Amount, values: List<PlanCents> } where values.size > 0

// Besides its key and its values, a row and its places in the maps take about this many numbers.
const numbers_in_row = 32

// This is for making a key and looking it up.
const steps_to_find_row = 100

// The table is filled in for these moves, and a plan from the butt may leave `left` at `at_cm`.
pub spec fn Table.answers(self, moves_at: [List<Move>], at_cm: Int, left: Amounts) -> Bool {
  @moves_at == moves_at
    and @is_solved_from(0)
    and has_room(@least_at, at_cm, left.others, left.first)
    and left.first <= @amounts.first
}

pub fn Table.of(moves_at: [List<Move>], amounts: Amounts, edit budget: Budget) -> Table
    fails TooLarge {
  proved require are_moves(moves_at, amounts.others.size)
  claim if succeeds { result.answers(moves_at, 0, amounts) }

  least_at = least_left(moves_at, amounts, edit budget)
  var table = Table { moves_at, amounts, least_at, rows_at: List.filled(moves_at.size, Map()) }
  for at_cm in reverse 0..moves_at.size {
    // Every position above this one has its rows, so a move only has to look up what's left.
    invariant table.is_solved_from(at_cm)

    rows = table.rows_for(at_cm, edit budget)
    table.rows_at[at_cm] = rows
  }

  table
}

// Goes up from the butt, and makes every move from whatever the moves below may have left.
fn least_left(
  moves_at: [List<Move>],
  amounts: Amounts,
  edit budget: Budget,
) -> List<Map<List<Amount>, Amount>> fails TooLarge {
  proved require are_moves(moves_at, amounts.others.size)
  claim if succeeds { is_reached(result, moves_at, amounts, moves_at.size) }

  var least_at = List.filled(moves_at.size, Map<List<Amount>, Amount>())
  least_at[0][amounts.others] = amounts.first
  for at_cm, moves in moves_at {
    invariant is_reached(least_at, moves_at, amounts, at_cm)

    spec before = least_at
    here = copy least_at[at_cm]
    for others, least in here {
      invariant has_grown(before, least_at, at_cm) and are_within(least_at, amounts)
      invariant every key, value in here {
        if not _rest.has(key) { leads_on(least_at, moves, key, value) }
      }

      make_moves(edit least_at, at_cm, moves, others, least, proof_only(amounts), edit budget)
    }
  }

  least_at
}

// Notes what each move from `at_cm` would leave of `others`, and of `least` of the first quota.
fn make_moves(
  edit least_at: [Map<List<Amount>, Amount>],
  at_cm: LengthCm,
  moves: [Move],
  others: [Amount],
  least: Amount,
  amounts: ProofOnly<Amounts>,
  edit budget: Budget,
) fails TooLarge {
  proved require are_within(least_at, amounts)
    and others.size == amounts.others.size
    and least <= amounts.first
  proved require every move in moves {
    at_cm < move.to_cm < least_at.size and move.used.others.size == others.size
  }

  claim has_grown(old least_at, least_at, at_cm) and are_within(least_at, amounts)
  claim if succeeds { leads_on(least_at, moves, others, least) }

  // The second pass does as much again.
  budget.spend(2 * moves.size, steps_to_find_row + 4 * others.size)
  for i, move in moves {
    invariant leads_on(least_at, moves[..i], others, least)

    key = minus(others, move.used.others) else continue
    left = max(least - move.used.first, 0)
    if edit least_at[move.to_cm].get(key) is some(known) {
      known = min(known, left)
    } else {
      budget.spend(numbers_in_row + 2 * others.size, steps_to_keep_number)
      least_at[move.to_cm][key] = left
    }
  }
}

fn Table.rows_for(self, at_cm: LengthCm, edit budget: Budget) -> Map<List<Amount>, Row>
    fails TooLarge {
  proved require at_cm < @moves_at.size and @is_solved_from(at_cm + 1)
  claim if succeeds {
    are_rows(result, @least_at[at_cm], @moves_at, at_cm, @amounts.first)
  }

  var rows = Map<List<Amount>, Row>()
  for others, least in @least_at[at_cm] {
    rows[others] = @row_for(at_cm, others, least, edit budget)
  }

  rows
}

fn Table.row_for(self, at_cm: LengthCm, others: [Amount], least: Amount, edit budget: Budget) -> Row
    fails TooLarge {
  proved require at_cm < @moves_at.size and @is_solved_from(at_cm + 1)
  proved require @least_at[at_cm].get(others) == least
  claim if succeeds {
    result.least == least
      and result.holds(@moves_at, at_cm, @moves_at[at_cm].size, others, @amounts.first)
  }

  var row = Row { least, values: [0] }
  for i, move in @moves_at[at_cm] {
    invariant row.least == least and row.holds(@moves_at, at_cm, i, others, @amounts.first)

    key = minus(others, move.used.others) else continue
    rest = @rows_at[move.to_cm].get(key) else panic("least_left has found every key")
    row.include(move, rest, @amounts.first, edit budget)
  }

  // A copy has no spare capacity.
  Row { least, values: copy row.values[..] }
}

// Raises each value to what the move and the `rest` after it would fetch, if that's more.
fn Row.include(edit self, move: Move, rest: Row, most: Amount, edit budget: Budget) fails TooLarge {
  proved require @is_up_to(most)
    and rest.is_up_to(most)
    and rest.least <= max(@least - move.used.first, 0)
  proved require every first in rest.least..most + 1 {
    move.value_cents + rest.at(first) <= max_plan_cents
  }

  claim @least == old @least and @is_up_to(most)
  claim if succeeds {
    every first in @least..most + 1 {
      @at(first)
        == if first < move.used.first {
          (old self).at(first)
        } else {
          max((old self).at(first), move.value_cents + rest.at(first - move.used.first))
        }
    }
  }

  used = move.used.first
  if used > most { return }

  size = min(rest.least + rest.values.size - 1 + used, most) - @least + 1
  if size > @values.size {
    budget.spend(size - @values.size, steps_to_keep_number)
    @values.grow_to(size, @values[@values.size - 1])
  }

  budget.spend(@values.size, 1)
  for i in max(used - @least, 0)..@values.size {
    @values[i] = max(@values[i], move.value_cents + rest.value(@least + i - used))
  }
}

fn Row.value(self, first: Amount) -> PlanCents {
  proved require first >= @least
  claim result == @at(first)

  @values[min(first - @least, @values.size - 1)]
}

// Returns the index of the first move from `at_cm` that leads to the most, and what it leaves.
pub fn Table.choose(self, at_cm: LengthCm, left: Amounts) -> (Size, Amounts)? {
  proved require @answers(@moves_at, at_cm, left)
  claim (result is none) == (choice(@moves_at, at_cm, left.first, left.others) is none)
  claim if result is some((i, after)) {
    choice(@moves_at, at_cm, left.first, left.others) == i
      and after.first == left.first - @moves_at[at_cm][i].used.first
      and after.others == less(left.others, @moves_at[at_cm][i].used.others)
      and @answers(@moves_at, @moves_at[at_cm][i].to_cm, after)
  }

  best = @value(at_cm, left)
  for i, move in @moves_at[at_cm] {
    after = left.minus(move.used) else continue
    if move.value_cents + @value(move.to_cm, after) == best { return (i, after) }
  }

  none
}

fn Table.value(self, at_cm: LengthCm, left: Amounts) -> PlanCents {
  proved require @answers(@moves_at, at_cm, left)
  claim result == most_from(@moves_at, at_cm, left.first, left.others)

  row = @rows_at[at_cm].get(left.others) else panic("least_left has found every key")
  row.value(left.first)
}
