// Says what the search's two tables hold, and why no plan beats the one that it finds.

part of search

spec fn Search.allows(self, log: Log) -> Bool {
  is_sale(log, @grades, @buyers, @profile.trunk) and log.from_cm % @spacing.grid_cm == 0
}

// A log of this grade that begins at `at_cm` suits a buyer just if it ends by `reach_cm`.
spec fn Search.is_reach(self, number: Int, at_cm: Int, reach_cm: Int) -> Bool {
  grade = @grades.get(number) else return false
  at_cm <= reach_cm <= @profile.length_cm and every to_cm: LengthCm {
    (at_cm < to_cm <= reach_cm)
      == (@buyers.has(grade.mill) and meets_limits(@profile.trunk, grade.limits, at_cm, to_cm))
  }
}

spec fn Search.are_reaches_from(self, reach_cm: [LengthCm], at_cm: Int) -> Bool {
  reach_cm.size == @grades.size and every n in 0..@grades.size { @is_reach(n, at_cm, reach_cm[n]) }
}

// What the log and the best use of the wood above it are worth together.
spec fn Search.value_with(self, log: Log, best: [Best]) -> Int {
  log.value_cents + (best.get(@rest_after(log))?.value_cents else 0)
}

// Logs from `at_cm` up really do fetch that value.
spec fn Search.is_attained(self, here: Best, best: [Best], at_cm: Int) -> Bool {
  0 <= here.value_cents <= (@profile.length_cm - at_cm) * max_log_cents
    and if here.first is some(log) {
      @allows(log) and log.from_cm >= at_cm and here.value_cents == @value_with(log, best)
    } else {
      here.value_cents == 0
    }
}

// No log from `at_cm` up leads to more than that value.
spec fn Search.is_unbeaten(self, here: Best, best: [Best], at_cm: Int) -> Bool {
  every log: Log {
    if @allows(log) and log.from_cm >= at_cm { @value_with(log, best) <= here.value_cents }
  }
}

spec fn Search.is_solved_from(self, best: [Best], from_cm: Int) -> Bool {
  best.size == @profile.length_cm + 1 and from_cm >= 0 and every at_cm in from_cm..best.size {
    @is_attained(best[at_cm], best, at_cm) and @is_unbeaten(best[at_cm], best, at_cm)
  }
}

proof fn one_more_is_solved(search: Search, best: [Best], at_cm: Int, here: Best) {
  require 0 <= at_cm < search.profile.length_cm, search.is_solved_from(best, at_cm + 1)
  require search.is_attained(here, best, at_cm), search.is_unbeaten(here, best, at_cm)
  claim search.is_solved_from(best.with_item_at(at_cm, here), at_cm)

  // A log only looks at the entries above its own.
  prove every log: Log {
    if search.allows(log) and log.from_cm >= at_cm {
      search.value_with(log, best.with_item_at(at_cm, here)) == search.value_with(log, best)
    }
  }
}

// By induction: a rival's first log was considered, and the rest of it is a rival for the wood
// above.
proof fn no_rival_is_better(search: Search, best: [Best], rival: [Log], at_cm: Int) {
  require search.is_solved_from(best, 0), 0 <= at_cm < best.size
  require are_apart(rival, search.spacing.kerf_cm), every log in rival { search.allows(log) }
  require if rival.size > 0 { at_cm <= rival[0].from_cm }
  claim worth(rival) <= best[at_cm].value_cents
  decreases rival.size

  if rival.size > 0 {
    no_rival_is_better(search, best, rival[1..], search.rest_after(rival[0]))
  }
}
