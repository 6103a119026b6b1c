fn move(to_cm: Int, value_cents: Int, liters: Int = 0, logs: Int = 0) -> Move {
  Move { to_cm, value_cents, used: amounts(liters, logs) }
}

fn amounts(liters: Int, logs: Int) -> Amounts { Amounts { first: liters, others: [logs] } }

// There's room for one long log, or two short ones that are worth more together.
fn two_centimeters() -> List<List<Move>> {
  [[move(2, 9, 50, 1), move(1, 5, 30, 1), move(1, 0)], [move(2, 5, 20, 1), move(2, 0)], []]
}

// Returns the best value from the butt, and the index of the first move to it.
fn best_with(liters: Int, logs: Int) -> (Int, Int) {
  moves_at = two_centimeters()
  var budget = Budget.new(1_000_000)
  table = Table.of(moves_at, amounts(liters, logs), edit budget)
  (index, _) = table.choose(0, amounts(liters, logs)) else panic("waste is always possible")
  (table.value(0, amounts(liters, logs)), index)
}

test best_with {
  1 << 40, 2 => (10, 1)
  50, 2      => (10, 1)
  50, 1      => (9, 0)
  49, 2      => (5, 1)
  29, 2      => (5, 2)
  19, 2      => (0, 2)
  50, 0      => (0, 2)
}

test "a row only has the amounts that can be left there, and that the wood above could use" {
  moves_at = two_centimeters()
  var budget = Budget.new(1_000_000)
  table = Table.of(moves_at, amounts(45, 2), edit budget)
  expect table.rows_at[1].map((key, row) => (Int(key[0]), Int(row.least), row.values.size))
    == [(1, 15, 6), (2, 45, 1)]
}

test "a row that's too long for the budget is refused before it's made" {
  moves_at: List<List<Move>> = [[move(1, 1, 1 << 40), move(1, 0)], [move(2, 1, 1 << 40)], []]
  var budget = Budget.new(1_000_000)
  expect Table.of(moves_at, amounts(1 << 40, 0), edit budget) fails TooLarge {}
}
