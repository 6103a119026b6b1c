// Finds the most valuable logs that keep some quotas. From the tip down, it collects the outcomes
// that the wood above each position allows. Then it goes up from the butt, and takes each log that
// one of those completes to the best value. So only that second pass has to know about ties.

import ./budget { Budget, TooLarge }
import ./front { is_within }
import ./grade { Log }
import ./outcomes { Outcome, Outcomes }
import ./quota { Quota }
import ./search { Search }
import ./units { Amount, LengthCm }

// One search, which keeps just these quotas.
type Round { search: Search, logs_at: [List<Log>], quotas: [Quota] }

// The wood from x up to the tip allows the first `counts[x]` of the outcomes.
type Table { outcomes: List<Outcome>, counts: List<Size> }

// This is for making a log's outcome and looking it up.
const steps_to_try_log = 40

// Returns the best logs that keep the quotas, given the best ones without quotas.
//
// Each quota makes the search larger, so it only takes on one that its best plan so far has broken.
// A plan that's the best under some of the quotas, and keeps the others, is the best under all.
pub fn best_logs_within(
  search: Search,
  quotas: [Quota],
  unlimited: [Log],
  max_steps: Size,
) -> List<Log> fails TooLarge {
  var logs = copy unlimited
  if tightest_broken(quotas, logs) is none { return logs }

  var budget = Budget.new(max_steps), enforced = List<Quota>()
  logs_at = search.saleable_logs(edit budget)
  while tightest_broken(quotas, logs) is some(broken) {
    // A Front is quickest with the largest amount first.
    enforced.insert(enforced.partition_point(quota => quota.amount > broken.amount), broken)
    round = Round { search, logs_at, quotas: enforced }
    logs = round.follow(round.tabulate(edit budget), edit budget)
  }

  logs
}

// A small amount adds least to the search. The rest of the key makes the choice, and so the number
// of steps, the same for the quotas in any order.
fn tightest_broken(quotas: [Quota], logs: [Log]) -> Quota? {
  broken = quotas.filter(quota => quota.used_by(logs) > quota.amount)
  try broken.min_by(quota => {
    (quota.amount, quota.unit, quota.mill, quota.grade else -1, quota.sold_length_cm else -1)
  })
}

fn Round.amounts(self) -> List<Amount> { @quotas.map(quota => Amount(quota.amount)) }

fn Round.outcome_of(self, log: Log) -> Outcome {
  Outcome { value_cents: log.value_cents, used: @quotas.map(quota => Amount(quota.share_of(log))) }
}

fn Round.tabulate(self, edit budget: Budget) -> Table fails TooLarge {
  var outcomes = Outcomes.new(@amounts()), counts = List.filled(@logs_at.size + 1, Size(1))
  for at_cm, logs in reverse @logs_at {
    budget.spend(logs.size, steps_to_try_log + @quotas.size)
    for log in logs {
      outcomes.join(@outcome_of(log), counts[@search.rest_after(log)], edit budget)
    }

    counts[at_cm] = outcomes.items.size
  }

  Table { outcomes: outcomes.into_items(), counts }
}

// Takes the first log that can begin a plan of the best value, and then does the same for the rest.
fn Round.follow(self, table: Table, edit budget: Budget) -> List<Log> fails TooLarge {
  by_value = numbers_by_value(table.outcomes)
  best = table.outcomes.max_by(outcome => outcome.value_cents) else panic("there's always one")

  // The logs that are still to come have to fetch this value, and use no more than this.
  var due = Outcome { value_cents: best.value_cents, used: @amounts() }
  var logs = List<Log>(), at_cm: LengthCm = 0
  while at_cm < @logs_at.size {
    if @first_choice(table, by_value, at_cm, due, edit budget) is some((log, rest)) {
      logs.push(log)
      due = rest
      at_cm = @search.rest_after(log)
    } else {
      at_cm += 1
    }
  }

  logs
}

// Returns the first log at `at_cm` that can begin what's due, and what would be due after it.
fn Round.first_choice(
  self,
  table: Table,
  by_value: Map<Int, List<Size>>,
  at_cm: LengthCm,
  due: Outcome,
  edit budget: Budget,
) -> (Log, Outcome)? fails TooLarge {
  for log in @logs_at[at_cm] {
    budget.spend(1, steps_to_try_log + @quotas.size)
    rest = due.minus(@outcome_of(log)) else continue
    numbers = by_value.get(rest.value_cents) else continue
    budget.spend(numbers.size, 1 + @quotas.size)
    count = table.counts[@search.rest_after(log)]
    if numbers.any(i => i < count and is_within(table.outcomes[i].used, rest.used)) {
      return (log, rest)
    }
  }

  none
}

fn numbers_by_value(outcomes: [Outcome]) -> Map<Int, List<Size>> {
  var numbers = Map<Int, List<Size>>()
  for i, outcome in outcomes { numbers.get_or_insert(outcome.value_cents, []).push(i) }
  numbers
}
