// Says what the search's two tables hold, and why no plan beats the one that it finds.

part of search

// A log of this grade that begins at `at_cm` suits a buyer just if it ends by `reach_cm`.
spec fn Search.is_reach(self, number: Int, at_cm: Int, reach_cm: Int) -> Bool {
  grade = @catalog.grades.get(number) else return false
  at_cm <= reach_cm <= @profile.length_cm and every to_cm: LengthCm {
    (at_cm < to_cm <= reach_cm)
      == (@buyers.has(grade.mill) and meets_limits(@profile.trunk, grade.limits, at_cm, to_cm))
  }
}

spec fn Search.are_reaches_from(self, reaches: Reaches, at_cm: Int) -> Bool {
  reaches.is_wanted == @catalog.grades.map(grade => @buyers.has(grade.mill))
    and reaches.to_cm.size == @catalog.grades.size
    and every n in 0..@catalog.grades.size { @is_reach(n, at_cm, reaches.to_cm[n]) }
}

// Like `are_all_at`, but it stops short of this row of this grade.
spec fn Search.are_all_before(self, logs: [Log], at_cm: Int, grade: Int, row: Int) -> Bool {
  every log: Log {
    logs.has(log)
      == (@allows(log)
        and log.from_cm == at_cm
        and (log.grade < grade
          or (log.grade == grade and row_number(log, @catalog.grades, @profile.trunk) < row)))
  }
    and every i, log in logs {
      every j in 0..i { is_ahead(logs[j], log, @catalog.grades, @profile.trunk) }
    }
}

// What the log and the best use of the wood above it are worth together.
spec fn Search.value_with(self, log: Log, best: [Best]) -> Int {
  log.value_cents + (best.get(@rest_after(log))?.value_cents else 0)
}

// Logs from `at_cm` up really do fetch that value.
spec fn Search.is_attained(self, here: Best, best: [Best], at_cm: Int) -> Bool {
  0 <= here.value_cents <= (@profile.length_cm - at_cm) * max_log_cents
    and if here.first is some(log) {
      @allows(log) and log.from_cm >= at_cm and here.value_cents == @value_with(log, best)
    } else {
      here.value_cents == 0
    }
}

// The log leads to less than that value, or to the same value and doesn't win the tie.
spec fn Search.is_no_better(self, log: Log, here: Best, best: [Best]) -> Bool {
  @value_with(log, best) < here.value_cents
    or (@value_with(log, best) == here.value_cents
      and here.first is some(first)
      and (first == log or is_ahead(first, log, @catalog.grades, @profile.trunk)))
}

// No log from `at_cm` up is better.
spec fn Search.is_unbeaten(self, here: Best, best: [Best], at_cm: Int) -> Bool {
  every log: Log {
    if @allows(log) and log.from_cm >= at_cm { @is_no_better(log, here, best) }
  }
}

// The same, but of the logs that begin at `at_cm`, it leaves out those of earlier grades and rows.
spec fn Search.is_unbeaten_after(
  self,
  here: Best,
  best: [Best],
  at_cm: Int,
  grade: Int,
  row: Int,
) -> Bool {
  every log: Log {
    if @allows(log)
        and (log.from_cm > at_cm
          or (log.from_cm == at_cm
            and (log.grade > grade
              or (log.grade == grade
                and row_number(log, @catalog.grades, @profile.trunk) >= row)))) {
      @is_no_better(log, here, best)
    }
  }
}

// Where the wood that's left begins, once the first `count` logs above `at_cm` are sawn off.
spec fn Search.start_of(self, logs: [Log], count: Int, at_cm: Int) -> Int {
  if logs.get(count - 1) is some(log) { @rest_after(log) } else { at_cm }
}

// These are the logs that the table chooses, from `at_cm` up to the tip.
spec fn Search.leads_to(self, best: [Best], at_cm: Int, logs: [Log]) -> Bool {
  every i in 0..logs.size + 1 { best.get(@start_of(logs, i, at_cm))?.first == logs.get(i) }
}

spec fn Search.is_solved_from(self, best: [Best], from_cm: Int) -> Bool {
  best.size == @profile.length_cm + 1 and from_cm >= 0 and every at_cm in from_cm..best.size {
    @is_attained(best[at_cm], best, at_cm) and @is_unbeaten(best[at_cm], best, at_cm)
  }
}

proof fn one_more_is_solved(search: Search, best: [Best], at_cm: Int, here: Best) {
  require 0 <= at_cm < search.profile.length_cm, search.is_solved_from(best, at_cm + 1)
  require search.is_attained(here, best, at_cm), search.is_unbeaten(here, best, at_cm)
  claim search.is_solved_from(best.with_item_at(at_cm, here), at_cm)

  // A log only looks at the entries above its own.
  prove every log: Log {
    if search.allows(log) and log.from_cm >= at_cm {
      search.value_with(log, best.with_item_at(at_cm, here)) == search.value_with(log, best)
    }
  }
}

// By induction: a rival's first log was considered, and the rest of it is a rival for the wood
// above.
proof fn no_rival_is_better(search: Search, best: [Best], rival: [Log], at_cm: Int) {
  require search.is_solved_from(best, 0), 0 <= at_cm < best.size
  require are_apart(rival, search.spacing.kerf_cm), every log in rival { search.allows(log) }
  require if rival.size > 0 { at_cm <= rival[0].from_cm }
  claim worth(rival) <= best[at_cm].value_cents
  decreases rival.size

  if rival.size > 0 {
    no_rival_is_better(search, best, rival[1..], search.rest_after(rival[0]))
  }
}

// By induction: a rival that's worth as much has a first log that lost a tie, or the same one.
proof fn no_rival_is_ahead(search: Search, best: [Best], logs: [Log], rival: [Log], at_cm: Int) {
  require search.is_solved_from(best, 0), 0 <= at_cm < best.size, search.leads_to(best, at_cm, logs)
  require are_apart(rival, search.spacing.kerf_cm), every log in rival { search.allows(log) }
  require if rival.size > 0 { at_cm <= rival[0].from_cm }
  claim if worth(rival) == best[at_cm].value_cents {
    wins_tie(logs, rival, search.catalog.grades, search.profile.trunk)
  }

  decreases rival.size

  if rival.size > 0 {
    spec rest_cm = search.rest_after(rival[0])
    no_rival_is_better(search, best, rival[1..], rest_cm)
    prove search.is_no_better(rival[0], best[at_cm], best)
    prove best[at_cm].first == logs.get(0)
    if logs.size > 0 and logs[0] == rival[0] {
      no_rival_is_ahead(search, best, logs[1..], rival[1..], rest_cm)
    }
  }
}
