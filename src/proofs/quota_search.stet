// Says how a round's moves stand for its logs, and why no plan beats the moves that it chooses.

part of quota_search

// No log could begin from `from_cm` up to just below `to_cm`.
spec fn Round.skips_no_mark(self, from_cm: Int, to_cm: Int) -> Bool {
  from_cm <= to_cm <= @search.profile.length_cm and every log: Log {
    if @search.allows(log) { not from_cm <= log.from_cm < to_cm }
  }
}

spec fn Round.is_cutting(self, move: Move, log: Log) -> Bool {
  @skips_no_mark(@search.rest_after(log), move.to_cm)
    and move.value_cents == log.value_cents
    and move.used.first == counts_for(log, @first, @search.catalog)
    and move.used.others.size == @others.size
    and every q, quota in @others {
      move.used.others[q] == counts_for(log, quota, @search.catalog)
    }
}

spec fn Round.is_wasting(self, move: Move, at_cm: Int) -> Bool {
  @skips_no_mark(at_cm + 1, move.to_cm)
    and move.value_cents == 0
    and move.used.first == 0
    and move.used.others.size == @others.size
    and every amount in move.used.others { amount == 0 }
}

spec fn Round.are_moves_from(self, moves: [Move], at_cm: Int) -> Bool {
  logs = @logs_at.get(at_cm) else return moves.size == 0
  moves.size == logs.size + 1
    and @is_wasting(moves[logs.size], at_cm)
    and every i, log in logs { @is_cutting(moves[i], log) }
}

spec fn Round.has_moves(self, moves_at: [List<Move>]) -> Bool {
  @search.are_saleable(@logs_at)
    and moves_at.size == @logs_at.size + 1
    and are_moves(moves_at, @others.size)
    and every at_cm, moves in moves_at { @are_moves_from(moves, at_cm) }
}

// The logs that the chosen moves cut, from `at_cm` up to the tip.
spec fn Round.chosen(
  self,
  moves_at: [List<Move>],
  at_cm: Int,
  first: Int,
  others: [Amount],
) -> [Log] {
  decreases moves_at.size - at_cm

  i = choice(moves_at, at_cm, first, others) else return []
  move = moves_at[at_cm][i]
  if not at_cm < move.to_cm < moves_at.size { return [] }
  rest = @chosen(moves_at, move.to_cm, first - move.used.first, less(others, move.used.others))
  if @logs_at.get(at_cm)?.get(i) is some(log) { [log] + rest } else { rest }
}

// The logs could be cut from `at_cm` up, with this much left of the quotas.
spec fn Round.is_open(self, logs: [Log], at_cm: Int, first: Int, others: [Amount]) -> Bool {
  @search.is_plan(logs)
    and if logs.size > 0 { at_cm <= logs[0].from_cm }
    and use_of(logs, @first, @search.catalog) <= first
    and others.size == @others.size
    and every q, quota in @others { use_of(logs, quota, @search.catalog) <= others[q] }
}

// Every log is at least 1 cm long.
proof fn logs_are_few(search: Search, logs: [Log]) {
  require search.is_plan(logs)
  claim logs.size <= max_length_cm

  prove every i in 0..logs.size { i < logs[i].to_cm }
}

// Waste always fits, so one of the moves leads to the most.
proof fn some_move_is_chosen(
  round: Round,
  moves_at: [List<Move>],
  at_cm: Int,
  first: Int,
  others: [Amount],
) {
  require round.has_moves(moves_at), 0 <= at_cm < round.logs_at.size
  require first >= 0, others.size == round.others.size
  claim choice(moves_at, at_cm, first, others) is not none

  best_is_the_maximum(moves_at, round.others.size, at_cm, moves_at[at_cm].size, first, others)
}

proof fn best_is_the_maximum(
  moves_at: [List<Move>],
  other_quotas: Int,
  at_cm: Int,
  count: Int,
  first: Int,
  others: [Amount],
) {
  require are_moves(moves_at, other_quotas),
    0 <= at_cm < moves_at.size,
    0 <= count <= moves_at[at_cm].size

  spec moves = moves_at[at_cm]
  spec best = best_of(moves_at, at_cm, count, first, others)
  claim every i in 0..count {
    if moves[i].fits(first, others) { moves[i].leads_to(moves_at, first, others) <= best }
  }

  claim best == 0 or any i in 0..count {
    moves[i].fits(first, others) and moves[i].leads_to(moves_at, first, others) == best
  }

  decreases count

  if count > 0 {
    best_is_the_maximum(moves_at, other_quotas, at_cm, count - 1, first, others)
  }
}

// By induction from the tip down: the chosen logs keep the quotas, and fetch the most.
proof fn chosen_is_open(
  round: Round,
  moves_at: [List<Move>],
  at_cm: Int,
  first: Int,
  others: [Amount],
) {
  require round.has_moves(moves_at), 0 <= at_cm < moves_at.size
  require first >= 0, others.size == round.others.size

  spec logs = round.chosen(moves_at, at_cm, first, others)
  claim round.is_open(logs, at_cm, first, others)
  claim worth(logs) == most_from(moves_at, at_cm, first, others)

  decreases moves_at.size - at_cm

  if at_cm < round.logs_at.size { some_move_is_chosen(round, moves_at, at_cm, first, others) }
  if choice(moves_at, at_cm, first, others) is some(i) {
    spec move = moves_at[at_cm][i]
    spec left = less(others, move.used.others)
    spec rest = round.chosen(moves_at, move.to_cm, first - move.used.first, left)
    chosen_is_open(round, moves_at, move.to_cm, first - move.used.first, left)
    if round.logs_at[at_cm].get(i) is some(log) {
      prove logs == [log] + rest
      prove round.search.allows(log) and log.from_cm == at_cm and round.is_cutting(move, log)
      prove round.search.is_plan(logs)
    }
  }
}

// By induction: a rival makes one of the moves at `at_cm`, and the rest of it is a rival for the
// wood above. If it's worth as much, that move leads to the most, so it's the chosen one or later.
proof fn no_rival_wins(
  round: Round,
  moves_at: [List<Move>],
  rival: [Log],
  at_cm: Int,
  first: Int,
  others: [Amount],
) {
  require round.has_moves(moves_at), 0 <= at_cm < moves_at.size
  require round.is_open(rival, at_cm, first, others)

  spec logs = round.chosen(moves_at, at_cm, first, others)
  spec most = most_from(moves_at, at_cm, first, others)
  claim worth(rival) <= most
  claim if worth(rival) == most {
    wins_tie(logs, rival, round.search.catalog.grades, round.search.profile.trunk)
  }

  decreases moves_at.size - at_cm

  if rival.size > 0 {
    prove round.search.allows(rival[0]) and at_cm < round.logs_at.size
    spec here = round.logs_at[at_cm]
    spec i = here.find(rival[0]) else here.size
    prove (i < here.size) == (rival[0].from_cm == at_cm)
    spec move = moves_at[at_cm][i]
    spec rest = if i < here.size { rival[1..] } else { rival }
    spec left = less(others, move.used.others)
    prove every quota: Quota {
      use_of(rival, quota, round.search.catalog)
          == counts_for(rival[0], quota, round.search.catalog)
            + use_of(rival[1..], quota, round.search.catalog)
        and use_of(rival[1..], quota, round.search.catalog) >= 0
    }

    prove move.fits(first, others)
    prove round.skips_no_mark(
      if i < here.size { round.search.rest_after(rival[0]) } else { at_cm + 1 },
      move.to_cm,
    )
    prove if rest.size > 0 {
      round.search.allows(rest[0]) and rest[0].from_cm < round.logs_at.size
    }

    prove if rest.size > 0 { move.to_cm <= rest[0].from_cm }
    prove round.is_open(rest, move.to_cm, first - move.used.first, left)
    no_rival_wins(round, moves_at, rest, move.to_cm, first - move.used.first, left)
    best_is_the_maximum(moves_at, round.others.size, at_cm, moves_at[at_cm].size, first, others)
    prove worth(rival) == move.value_cents + worth(rest)
    prove worth(rival) <= move.leads_to(moves_at, first, others) <= most
    if worth(rival) == most {
      prove choice(moves_at, at_cm, first, others) is some(j) and j <= i
      spec j = choice(moves_at, at_cm, first, others) else 0
      if j < i {
        prove logs.size > 0 and logs[0] == here[j] and here[j].from_cm == at_cm
      } else if i < here.size {
        prove logs == [rival[0]] + round.chosen(moves_at, move.to_cm, first - move.used.first, left)
      }
    }
  }
}

proof fn chosen_is_best(round: Round, moves_at: [List<Move>], amounts: Amounts) {
  require round.has_moves(moves_at), amounts.first == round.first.amount
  require amounts.others.size == round.others.size
  require every q, quota in round.others { amounts.others[q] == quota.amount }

  spec logs = round.chosen(moves_at, 0, amounts.first, amounts.others)
  claim is_best(logs, round.search, [round.first] + round.others)

  chosen_is_open(round, moves_at, 0, amounts.first, amounts.others)
  prove every rival: List<Log> {
    if round.search.is_plan(rival)
        and keeps(rival, [round.first] + round.others, round.search.catalog) {
      worth(rival) <= worth(logs)
        and if worth(rival) == worth(logs) {
          wins_tie(logs, rival, round.search.catalog.grades, round.search.profile.trunk)
        }
    }
  } by {
    no_rival_wins(round, moves_at, rival, 0, amounts.first, amounts.others)
  }
}

spec fn count_missing(quotas: [Quota], enforced: [Quota]) -> Int {
  quotas.count(quota => not enforced.has(quota))
}

// Each round takes on a new quota, so the rounds come to an end.
proof fn fewer_are_missing(quotas: [Quota], before: [Quota], after: [Quota], added: Quota) {
  require every quota in before { after.has(quota) }
  require after.has(added), not before.has(added)
  claim count_missing(quotas, after) + Int(quotas.has(added)) <= count_missing(quotas, before)
  decreases quotas.size

  if quotas.size > 0 { fewer_are_missing(quotas[1..], before, after, added) }
}
