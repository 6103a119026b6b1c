// Goes down a trunk from its tip to its butt, and finds the logs that could begin at each position.
// `best_logs` chooses the most valuable of them as it goes, by dynamic programming. `saleable_logs`
// lists them all, for the search under quotas in quota_search.stet.

part proofs/search

import ./budget { Budget, TooLarge, steps_to_keep_number }
import ./catalog { Catalog }
import ./grade { Grade, Log, Row, appraise }
import ./profile { Profile }
import ./rules {
  are_apart, are_unambiguous, is_ahead, is_possible, is_priced_by, is_sale, meets_limits,
  row_number, wins_tie, worth,
}
import ./units { LengthCm, max_log_cents }

// Logs begin at multiples of the grid, and have at least the width of a saw cut between them.
pub data Spacing { grid_cm: LengthCm, kerf_cm: LengthCm } where grid_cm > 0

pub data Search { catalog: Catalog, buyers: [Int], profile: read Profile, spacing: Spacing }

// What a walk down the trunk knows about each grade, at the position that it has come to.
type Reaches {
  // The grade's mill is one of the buyers.
  is_wanted: List<Bool>,
  // How far up from there the wood stays within the grade's limits. So a log's whole length is
  // checked by one comparison.
  to_cm: List<LengthCm>,
}

// The best that can be done with the wood from some position up to the tip.
type Best { value_cents: Int, first: Log? }

// Returns the logs in order from the butt. Of plans that are worth the same, it takes the one whose
// first log is nearest the butt, and then the grade and the row that come first.
pub fn Search.best_logs(self) -> List<Log> {
  claim @is_plan(result) and worth(result) <= @profile.length_cm * max_log_cents
  claim every rival: List<Log> {
    if @is_plan(rival) {
      worth(rival) <= worth(result)
        and if worth(rival) == worth(result) {
          wins_tie(result, rival, @catalog.grades, @profile.trunk)
        }
    }
  }

  best = @best_by_position()
  logs = @follow(best)
  prove every rival: List<Log> {
    if @is_plan(rival) {
      worth(rival) <= best[0].value_cents
        and if worth(rival) == best[0].value_cents {
          wins_tie(logs, rival, @catalog.grades, @profile.trunk)
        }
    }
  } by {
    no_rival_is_better(self, best, rival, 0)
    no_rival_is_ahead(self, best, logs, rival, 0)
  }

  logs
}

pub spec fn Search.is_plan(self, logs: [Log]) -> Bool {
  is_possible(logs, @catalog.grades, @buyers, @profile.trunk, @spacing.grid_cm, @spacing.kerf_cm)
}

pub spec fn Search.allows(self, log: Log) -> Bool {
  is_sale(log, @catalog.grades, @buyers, @profile.trunk) and log.from_cm % @spacing.grid_cm == 0
}

fn Search.reaches_at_tip(self) -> Reaches {
  claim @are_reaches_from(result, @profile.length_cm)

  Reaches {
    is_wanted: @catalog.grades.map(grade => @buyers.has(grade.mill)),
    to_cm: List.filled(@catalog.grades.size, @profile.length_cm),
  }
}

// Stops each grade's reach at `at_cm` if that grade can't have the centimeter that begins there.
fn Search.step_down(self, edit reaches: Reaches, at_cm: LengthCm) {
  proved require at_cm < @profile.length_cm and @are_reaches_from(reaches, at_cm + 1)
  claim @are_reaches_from(reaches, at_cm)

  for number, grade in @catalog.grades {
    is_allowed = reaches.is_wanted[number] and grade.limits.allow(@profile, at_cm)
    if not is_allowed { reaches.to_cm[number] = at_cm }
  }
}

// Returns the log that one of a grade's rows gives at `at_cm`, or none if no buyer would take it.
fn Search.log_at(
  self,
  at_cm: LengthCm,
  number: Size,
  grade: Grade,
  row: Row,
  reaches: Reaches,
) -> Log? {
  proved require @catalog.grades.get(number) == grade and @are_reaches_from(reaches, at_cm)

  if at_cm + row.length_cm + grade.allowance_cm > reaches.to_cm[number] { return none }
  appraise(grade, number, row, @profile, at_cm)
}

// This and `saleable_logs` are two walks for the sake of speed. This one weighs each log as it's
// found. Listing a position's logs first, even in a list that's used again, takes from a tenth to a
// third longer on a fine grid.
fn Search.best_by_position(self) -> List<Best> {
  claim @is_solved_from(result, 0)

  var best = List.filled(@profile.length_cm + 1, Best { value_cents: 0, first: none })
  var reaches = @reaches_at_tip()
  for at_cm in reverse 0..@profile.length_cm {
    // Every position above this one has its best value, so a log only has to look up what's left.
    invariant @is_solved_from(best, at_cm) and @are_reaches_from(reaches, at_cm)

    @step_down(edit reaches, at_cm)
    is_on_grid = at_cm % @spacing.grid_cm == 0
    here = if is_on_grid { @best_from(at_cm, best, reaches) } else { best[at_cm + 1] }
    proof one_more_is_solved(self, best, at_cm, here)
    best[at_cm] = here
  }

  best
}

// Chooses between wasting the centimeter at `at_cm` and each log that could begin there.
fn Search.best_from(self, at_cm: LengthCm, best: [Best], reaches: Reaches) -> Best {
  proved require at_cm < @profile.length_cm and at_cm % @spacing.grid_cm == 0
  proved require @is_solved_from(best, at_cm + 1) and @are_reaches_from(reaches, at_cm)
  claim @is_attained(result, best, at_cm) and @is_unbeaten(result, best, at_cm)

  var here = best[at_cm + 1]
  for number, grade in reverse @catalog.grades {
    // `here` is the best of the grades that have been tried, which are the later ones.
    invariant @is_attained(here, best, at_cm) and @is_unbeaten_after(here, best, at_cm, number, 0)

    for i, row in reverse grade.rows {
      invariant @is_attained(here, best, at_cm) and @is_unbeaten_after(here, best, at_cm, number, i)

      log = @log_at(at_cm, number, grade, row, reaches) else continue
      prove @allows(log) and row_number(log, @catalog.grades, @profile.trunk) <= i
      value_cents = log.value_cents + best[@rest_after(log)].value_cents
      if value_cents >= here.value_cents { here = Best { value_cents, first: log } }
    }
  }

  here
}

// Returns where the wood that's left begins, once a log has been sawn off.
pub fn Search.rest_after(self, log: Log) -> LengthCm {
  min(log.to_cm + @spacing.kerf_cm, @profile.length_cm)
}

fn Search.follow(self, best: [Best]) -> List<Log> {
  proved require @is_solved_from(best, 0)
  claim are_apart(result, @spacing.kerf_cm) and every log in result { @allows(log) }
  claim worth(result) == best[0].value_cents and @leads_to(best, 0, result)

  var logs = List<Log>(), at_cm = 0
  while best[at_cm].first is some(log) {
    invariant if logs.last() is some(last) { at_cm == @rest_after(last) }
    invariant worth(logs) + best[at_cm].value_cents == best[0].value_cents
    invariant every i, earlier in logs { best.get(@start_of(logs, i, 0))?.first == earlier }
    decreases @profile.length_cm - at_cm

    logs.push(log)
    at_cm = @rest_after(log)
  }

  logs
}

pub spec fn Search.are_saleable(self, logs_at: [List<Log>]) -> Bool {
  logs_at.size == @profile.length_cm and every at_cm, logs in logs_at { @are_all_at(logs, at_cm) }
}

// These are just the logs that could begin at `at_cm`, in the order in which they win a tie.
pub spec fn Search.are_all_at(self, logs: [Log], at_cm: Int) -> Bool {
  every log: Log { logs.has(log) == (@allows(log) and log.from_cm == at_cm) }
    and every i, log in logs {
      every j in 0..i { is_ahead(logs[j], log, @catalog.grades, @profile.trunk) }
    }
}

// A Log has this many fields, and the budget pays for keeping each. Like the budget's other prices,
// this decides which searches are too large.
const numbers_in_log = 9

// Returns every log that could be sold. The item at x has those that begin x cm from the butt, in
// the order in which they win a tie.
pub fn Search.saleable_logs(self, edit budget: Budget) -> List<List<Log>> fails TooLarge {
  proved require every grade in @catalog.grades { are_unambiguous(grade.rows) }
  claim if succeeds { @are_saleable(result) }

  var logs_at = List.filled(@profile.length_cm, List<Log>())
  var reaches = @reaches_at_tip()
  for at_cm in reverse 0..@profile.length_cm {
    // Every position above this one has its logs, and those below have none yet.
    invariant every x, logs in logs_at {
      if x < at_cm { logs.is_empty() } else { @are_all_at(logs, x) }
    }

    @step_down(edit reaches, at_cm)
    if at_cm % @spacing.grid_cm == 0 { logs_at[at_cm] = @logs_from(at_cm, reaches) }
    budget.spend(logs_at[at_cm].size, numbers_in_log * steps_to_keep_number)
  }

  logs_at
}

fn Search.logs_from(self, at_cm: LengthCm, reaches: Reaches) -> List<Log> {
  proved require at_cm < @profile.length_cm and at_cm % @spacing.grid_cm == 0
  proved require @are_reaches_from(reaches, at_cm)
  proved require every grade in @catalog.grades { are_unambiguous(grade.rows) }
  claim @are_all_at(result, at_cm)

  var logs = List<Log>()
  for number, grade in @catalog.grades {
    invariant @are_all_before(logs, at_cm, number, 0)

    for i, row in grade.rows {
      invariant @are_all_before(logs, at_cm, number, i)

      log = @log_at(at_cm, number, grade, row, reaches) else continue
      prove @allows(log) and row_number(log, @catalog.grades, @profile.trunk) == i
      logs.push(log)
    }
  }

  logs
}
