// Finds the most valuable logs that keep some quotas.

import ./budget { Budget, TooLarge, steps_to_keep_number }
import ./grade { Log }
import ./moves { Amounts, Move }
import ./quota { Quota }
import ./search { Search }
import ./table { Table }
import ./units { Amount, LengthCm }

// One search, which keeps just these quotas.
type Round { search: Search, logs_at: [List<Log>], first: Quota, others: [Quota] }

// Besides what it uses of the other quotas, a move takes about this many numbers.
const numbers_in_move = 8

// Returns the best logs that keep the quotas, given the best ones without quotas.
//
// Each quota makes the search larger, so it only takes on one that its best plan so far has broken.
// A plan that's the best under some of the quotas, and keeps the others, is the best under all.
pub fn best_logs_within(
  search: Search,
  quotas: [Quota],
  unlimited: [Log],
  max_steps: Size,
) -> List<Log> fails TooLarge {
  var logs = copy unlimited
  if tightest_broken(quotas, logs) is none { return logs }

  var budget = Budget.new(max_steps), enforced = List<Quota>()
  logs_at = search.saleable_logs(edit budget)
  while tightest_broken(quotas, logs) is some(broken) {
    // A Table is smallest if its first quota has the largest amount.
    enforced.insert(enforced.partition_point(quota => quota.amount > broken.amount), broken)
    round = Round { search, logs_at, first: enforced[0], others: enforced[1..] }
    logs = round.best_logs(edit budget)
  }

  logs
}

// A small amount adds least to the search. The rest of the key makes the choice, and so the number
// of steps, the same for the quotas in any order.
fn tightest_broken(quotas: [Quota], logs: [Log]) -> Quota? {
  broken = quotas.filter(quota => quota.used_by(logs) > quota.amount)
  try broken.min_by(quota => {
    (quota.amount, quota.unit, quota.mill, quota.grade else -1, quota.sold_length_cm else -1)
  })
}

fn Round.best_logs(self, edit budget: Budget) -> List<Log> fails TooLarge {
  moves_at = @moves(edit budget)
  amounts = Amounts { first: @first.amount, others: @others.map(quota => Amount(quota.amount)) }
  table = Table.of(moves_at, amounts, edit budget)

  var logs = List<Log>(), at_cm: LengthCm = 0, left = copy amounts
  while at_cm < @logs_at.size {
    (i, after) = table.choose(at_cm, left) else panic("waste is always possible")
    if @logs_at[at_cm].get(i) is some(log) { logs.push(log) }
    at_cm = moves_at[at_cm][i].to_cm
    left = after
  }

  logs
}

// Each position has a move for each of its logs, and then one for waste, which loses any tie.
fn Round.moves(self, edit budget: Budget) -> List<List<Move>> fails TooLarge {
  nothing = Amounts { first: 0, others: List.filled(@others.size, 0) }
  var moves_at = List<List<Move>>()
  for at_cm, logs in @logs_at {
    budget.spend(logs.size + 1, (numbers_in_move + @others.size) * steps_to_keep_number)
    waste = Move { to_cm: @mark_from(at_cm + 1), value_cents: 0, used: nothing }
    moves_at.push(logs.map(log => @cutting(log)) + [waste])
  }

  moves_at.push([])
  moves_at
}

fn Round.cutting(self, log: Log) -> Move {
  others = @others.map(quota => Amount(quota.share_of(log)))
  Move {
    to_cm: @mark_from(@search.rest_after(log)),
    value_cents: log.value_cents,
    used: Amounts { first: @first.share_of(log), others },
  }
}

// Returns the first mark of the grid from `at_cm` up, or else the tip. Moves only end at those, so
// a coarser grid makes a smaller table.
fn Round.mark_from(self, at_cm: LengthCm) -> LengthCm {
  min(at_cm.round_up(@search.spacing.grid_cm), @search.profile.length_cm)
}
