fn outcome(value_cents: Int, liters: Int, logs: Int) -> Outcome {
  Outcome { value_cents, used: [liters, logs] }
}

// Joins each log to all the items that there are by then, under quotas of 100 liters and 2 logs.
fn after(logs: [Outcome]) -> List<Outcome> {
  var outcomes = Outcomes.new([100, 2]), budget = Budget.new(1_000_000)
  for log in logs { outcomes.join(log, outcomes.items.size, edit budget) }
  copy outcomes.items[1..]
}

test "an amount may be reached, but not passed" {
  expect after([outcome(5, 50, 0), outcome(5, 50, 0), outcome(5, 50, 0)])
    == [outcome(5, 50, 0), outcome(10, 100, 0)]
  expect after([outcome(5, 101, 0), outcome(5, 0, 3)]) == []
}

test "an outcome is left out if an earlier one is as good" {
  worse = each(outcome(9, 60, 1), outcome(8, 60, 1), outcome(9, 61, 1), outcome(9, 60, 2))
  expect after([outcome(9, 60, 1), worse]) == [outcome(9, 60, 1)]
}

test "an outcome is kept if it's better in any one way" {
  better = each(outcome(10, 60, 1), outcome(1, 59, 2), outcome(1, 100, 0))
  expect after([outcome(9, 60, 1), better]) == [outcome(9, 60, 1), better]
}

test "a log is only joined to the items that it's asked for" {
  var outcomes = Outcomes.new([100, 2]), budget = Budget.new(1_000_000)
  outcomes.join(outcome(5, 10, 1), 1, edit budget)
  outcomes.join(outcome(7, 20, 1), 1, edit budget)
  outcomes.join(outcome(7, 20, 1), 2, edit budget)
  expect outcomes.items.map(item => Int(item.value_cents)) == [0, 5, 7, 12]
}
