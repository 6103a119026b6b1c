// Works out the most that the wood above each position can fetch, for whatever may be left of some
// quotas there. The first quota gets a row of values, one for each amount. The others are the key
// to that row, and only those that some plan really leaves are in the table.
//
// So its size depends on how much a trunk can deliver, and not on how many plans are nearly as good
// as each other, which can be millions on a trunk that swells and shrinks.

import ./budget { Budget, TooLarge, steps_to_keep_number }
import ./units { Amount, LengthCm, LogCents, PlanCents }

// An amount for each quota.
pub data Amounts { first: Amount, others: List<Amount> }

// Cutting a log, or wasting some wood. The next move is from `to_cm`.
pub data Move { to_cm: LengthCm, value_cents: LogCents, used: Amounts }

pub type Table { moves_at: [List<Move>], rows_at: List<Map<List<Amount>, Row>> }

// The values for each amount of the first quota from `least` up. No plan leaves less than that, and
// more than the row has room for is no help.
type Row { least: Amount, values: List<PlanCents> } where values.size > 0

// Besides its key and its values, a row and its places in the maps take about this many numbers.
const numbers_in_row = 32

// This is for making a key and looking it up.
const steps_to_find_row = 100

// The item of `moves_at` at x has the moves from x cm, and the last, which is the tip's, has none.
pub fn Table.of(moves_at: [List<Move>], amounts: Amounts, edit budget: Budget) -> Table
    fails TooLarge {
  least_at = least_left(moves_at, amounts, edit budget)
  var table = Table { moves_at, rows_at: List.filled(moves_at.size, Map()) }
  for at_cm in reverse 0..moves_at.size {
    var rows = Map<List<Amount>, Row>()
    for others, least in least_at[at_cm] {
      rows[others] = table.row_for(at_cm, others, least, amounts.first, edit budget)
    }

    table.rows_at[at_cm] = rows
  }

  table
}

// Goes up from the butt. For each position, it finds what can be left there of the other quotas,
// and with each of those, how little of the first.
fn least_left(
  moves_at: [List<Move>],
  amounts: Amounts,
  edit budget: Budget,
) -> List<Map<List<Amount>, Amount>> fails TooLarge {
  var least_at = List.filled(moves_at.size, Map<List<Amount>, Amount>())
  least_at[0][amounts.others] = amounts.first
  for at_cm, moves in moves_at {
    for others, least in copy least_at[at_cm] {
      // The second pass does as much again.
      budget.spend(2 * moves.size, steps_to_find_row + 4 * others.size)
      for move in moves {
        key = minus(others, move.used.others) else continue
        left = max(least - move.used.first, 0)
        if edit least_at[move.to_cm].get(key) is some(known) {
          known = min(known, left)
        } else {
          budget.spend(numbers_in_row + 2 * others.size, steps_to_keep_number)
          least_at[move.to_cm][key] = left
        }
      }
    }
  }

  least_at
}

fn Table.row_for(
  self,
  at_cm: LengthCm,
  others: [Amount],
  least: Amount,
  most: Amount,
  edit budget: Budget,
) -> Row fails TooLarge {
  var row = Row { least, values: [0] }
  for move in @moves_at[at_cm] {
    key = minus(others, move.used.others) else continue
    rest = @rows_at[move.to_cm].get(key) else panic("least_left has found every key")
    row.include(move, rest, most, edit budget)
  }

  // A copy has no spare capacity.
  Row { least, values: copy row.values[..] }
}

// Raises each value to what the move and the `rest` after it would fetch, if that's more.
fn Row.include(edit self, move: Move, rest: Row, most: Amount, edit budget: Budget) fails TooLarge {
  used = move.used.first
  if used > most { return }

  size = min(rest.least + rest.values.size - 1 + used, most) - @least + 1
  if size > @values.size {
    budget.spend(size - @values.size, steps_to_keep_number)
    @values.grow_to(size, @values[@values.size - 1])
  }

  budget.spend(@values.size, 1)
  for i in max(used - @least, 0)..@values.size {
    @values[i] = max(@values[i], move.value_cents + rest.value(@least + i - used))
  }
}

fn Row.value(self, first: Amount) -> PlanCents { @values[min(first - @least, @values.size - 1)] }

// Returns the index of the first move from `at_cm` that leads to the most, and what it leaves.
pub fn Table.choose(self, at_cm: LengthCm, left: Amounts) -> (Size, Amounts)? {
  best = @value(at_cm, left)
  for i, move in @moves_at[at_cm] {
    after = left.minus(move.used) else continue
    if move.value_cents + @value(move.to_cm, after) == best { return (i, after) }
  }

  none
}

fn Table.value(self, at_cm: LengthCm, left: Amounts) -> PlanCents {
  row = @rows_at[at_cm].get(left.others) else panic("least_left has found every key")
  row.value(left.first)
}

fn Amounts.minus(self, used: Amounts) -> Amounts? {
  if used.first > @first { return none }
  Amounts { first: @first - used.first, others: try minus(@others, used.others) }
}

// Returns none if more is used of some quota than is left of it.
fn minus(left: [Amount], used: [Amount]) -> List<Amount>? {
  for q, amount in left {
    if used[q] > amount { return none }
  }

  List.filled_by(left.size, q => Amount(left[q] - used[q]))
}
