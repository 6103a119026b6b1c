// Finds the most valuable logs that keep some quotas.

part proofs/quota_search

import ./budget { Budget, TooLarge, steps_to_keep_number }
import ./catalog { Catalog }
import ./grade { Log }
import ./moves { Amounts, Move, are_moves, best_of, choice, less, most_from }
import ./quota { Quota }
import ./rules { are_apart, are_unambiguous, counts_for, keeps, use_of, wins_tie, worth }
import ./search { Search }
import ./table { Table }
import ./units { Amount, LengthCm, max_length_cm }

// One search, which keeps just these quotas.
type Round { search: Search, logs_at: [List<Log>], first: Quota, others: [Quota] }

// Besides what it uses of the other quotas, a move takes about this many numbers.
const numbers_in_move = 8

// The logs keep the quotas, and no others that do are worth more or would win a tie.
pub spec fn is_best(logs: [Log], search: Search, quotas: [Quota]) -> Bool {
  search.is_plan(logs) and keeps(logs, quotas, search.catalog) and every rival: List<Log> {
    if search.is_plan(rival) and keeps(rival, quotas, search.catalog) {
      worth(rival) <= worth(logs)
        and if worth(rival) == worth(logs) {
          wins_tie(logs, rival, search.catalog.grades, search.profile.trunk)
        }
    }
  }
}

// Returns the best logs that keep the quotas, given the best ones without quotas.
//
// Each quota makes the search larger, so it only takes on one that its best plan so far has broken.
// A plan that's the best under some of the quotas, and keeps the others, is the best under all.
pub fn best_logs_within(
  search: Search,
  quotas: [Quota],
  unlimited: [Log],
  max_steps: Size,
) -> List<Log> fails TooLarge {
  proved require every grade in search.catalog.grades { are_unambiguous(grade.rows) }
  proved require is_best(unlimited, search, []) and every quota in quotas { quota.amount >= 0 }
  claim terminates
  claim if succeeds {
    is_best(result, search, quotas) and result.size <= max_length_cm
  }

  claim if keeps(unlimited, quotas, search.catalog) { succeeds and result == unlimited }

  var logs = copy unlimited
  proof logs_are_few(search, logs)
  if tightest_broken(quotas, logs, search.catalog) is none { return logs }

  var budget = Budget.new(max_steps), enforced = List<Quota>()
  logs_at = search.saleable_logs(edit budget)
  while tightest_broken(quotas, logs, search.catalog) is some(broken) {
    invariant is_best(logs, search, enforced) and logs.size <= max_length_cm
    invariant every quota in enforced { quotas.has(quota) and Amount.of(quota.amount) is not none }
    decreases count_missing(quotas, enforced)

    spec before = enforced

    // A Table is smallest if its first quota has the largest amount.
    enforced.insert(enforced.partition_point(quota => quota.amount > broken.amount), broken)
    proof fewer_are_missing(quotas, before, enforced, broken)
    round = Round { search, logs_at, first: enforced[0], others: enforced[1..] }
    logs = round.best_logs(edit budget)
    proof logs_are_few(search, logs)
  }

  logs
}

// A small amount adds least to the search. The rest of the key makes the choice, and so the number
// of steps, the same for the quotas in any order.
fn tightest_broken(quotas: [Quota], logs: [Log], catalog: Catalog) -> Quota? {
  proved require logs.size <= max_length_cm
  claim (result is none) == keeps(logs, quotas, catalog)
  claim if result is some(quota) {
    quotas.has(quota) and quota.amount < quota.used_by(logs, catalog)
  }

  broken = quotas.filter(quota => quota.used_by(logs, catalog) > quota.amount)
  try broken.min_by(quota => {
    (quota.amount, quota.unit, quota.mill, quota.grade else -1, quota.sold_length_cm else -1)
  })
}

fn Round.best_logs(self, edit budget: Budget) -> List<Log> fails TooLarge {
  proved require @search.are_saleable(@logs_at)
  proved require every quota in [@first] + @others { Amount.of(quota.amount) is not none }
  claim if succeeds { is_best(result, @search, [@first] + @others) }

  moves_at = @moves(edit budget)
  amounts = Amounts { first: @first.amount, others: @others.map(quota => Amount(quota.amount)) }
  table = Table.of(moves_at, amounts, edit budget)

  var logs = List<Log>(), at_cm: LengthCm = 0, left = copy amounts
  while at_cm < @logs_at.size {
    invariant table.answers(moves_at, at_cm, left)
      and left.others.size == @others.size
      and at_cm <= @logs_at.size
    invariant logs + @chosen(moves_at, at_cm, left.first, left.others)
      == @chosen(moves_at, 0, amounts.first, amounts.others)
    decreases @logs_at.size - at_cm

    proof some_move_is_chosen(self, moves_at, at_cm, left.first, left.others)
    (i, after) = table.choose(at_cm, left) else panic("waste is always possible")
    if @logs_at[at_cm].get(i) is some(log) { logs.push(log) }
    at_cm = moves_at[at_cm][i].to_cm
    left = after
  }

  proof chosen_is_best(self, moves_at, amounts)
  logs
}

// Each position has a move for each of its logs, and then one for waste, which loses any tie.
fn Round.moves(self, edit budget: Budget) -> List<List<Move>> fails TooLarge {
  proved require @search.are_saleable(@logs_at)
  claim if succeeds { @has_moves(result) }

  nothing = Amounts { first: 0, others: List.filled(@others.size, 0) }
  var moves_at = List<List<Move>>()
  for at_cm, logs in @logs_at {
    invariant moves_at.size == at_cm and every x, moves in moves_at { @are_moves_from(moves, x) }

    budget.spend(logs.size + 1, (numbers_in_move + @others.size) * steps_to_keep_number)
    waste = Move { to_cm: @mark_from(at_cm + 1), value_cents: 0, used: nothing }
    moves_at.push(logs.map(log => @cutting(log)) + [waste])
  }

  moves_at.push([])
  moves_at
}

fn Round.cutting(self, log: Log) -> Move {
  claim @is_cutting(result, log)

  others = @others.map(quota => Amount(quota.share_of(log, @search.catalog)))
  Move {
    to_cm: @mark_from(@search.rest_after(log)),
    value_cents: log.value_cents,
    used: Amounts { first: @first.share_of(log, @search.catalog), others },
  }
}

// Returns the first mark of the grid from `at_cm` up, or else the tip. Moves only end at those, so
// a coarser grid makes a smaller table.
fn Round.mark_from(self, at_cm: LengthCm) -> LengthCm {
  proved require at_cm <= @search.profile.length_cm
  claim @skips_no_mark(at_cm, result)

  min(at_cm.round_up(@search.spacing.grid_cm), @search.profile.length_cm)
}
