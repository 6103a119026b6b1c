// Compares a call with the same call without an overlength, which no claim on one call can do.

part of bucking

// An overlength never changes which logs are sold, where they begin, or what they fetch.
pub proof fn overlength_changes_no_sale(market: Market, trunk: Trunk, saw: Saw, buyers: [Int]) {
  require saw.has_valid_overlength()

  spec exact_saw = Saw { ..saw, overlength_cm: 0 }
  claim if market.best_plan(trunk, exact_saw, buyers) returns exact {
    market.best_plan(trunk, saw, buyers) returns plan
      and trimmed(plan.logs, market.grades) == exact.logs
      and plan.value_cents == exact.value_cents
  }

  claim if market.best_plan(trunk, exact_saw, buyers) fails refusal {
    market.best_plan(trunk, saw, buyers) fails refusal
  }
}

// Nor does it under quotas, where it also uses no more of them, and never makes a search too large.
pub proof fn overlength_changes_no_sale_within(
  market: Market,
  trunk: Trunk,
  saw: Saw,
  buyers: [Int],
  quotas: [Quota],
) {
  require saw.has_valid_overlength()

  spec exact_saw = Saw { ..saw, overlength_cm: 0 }
  claim if market.best_plan_within(trunk, exact_saw, buyers, quotas) returns exact {
    market.best_plan_within(trunk, saw, buyers, quotas) returns answer
      and trimmed(answer.plan.logs, market.grades) == exact.plan.logs
      and answer.plan.value_cents == exact.plan.value_cents
      and answer.used == exact.used
      and answer.value_without_quotas_cents == exact.value_without_quotas_cents
  }

  claim if market.best_plan_within(trunk, exact_saw, buyers, quotas) fails refusal {
    market.best_plan_within(trunk, saw, buyers, quotas) fails refusal
  }
}
