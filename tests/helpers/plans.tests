// Plans a trunk and describes the plan, in the same way for all of the forester's cases. Unless a
// case says otherwise, the demo's three mills are buying, and the grid and the kerf are 1 cm.

import ../../bucking { Market, Plan, QuotaPlan, Saw }
import ../../src/quota { Quota }
import ../../src/samples { cone }
import ../../src/trunk { Defect, Trunk }
import ./demo { demo_market, demo_mills }

pub const fine_saw = Saw { grid_cm: 1, kerf_cm: 1 }

// Returns a trunk that's 300 mm thick from end to end.
pub fn cylinder(length_cm: Int, defects: [Defect] = []) -> Trunk {
  cone(length_cm, 300, 300, defects)
}

// Returns `best_plan`'s answer. With no quotas to keep, both calls have to give the same plan.
pub fn plan_for(
  trunk: Trunk,
  saw: Saw = fine_saw,
  buyers: [Int] = demo_mills,
  market: Market = demo_market(),
) -> Plan {
  plan = market.best_plan(trunk, saw, buyers)
  expect market.best_plan_within(trunk, saw, buyers, []).plan == plan
  plan
}

pub fn plan_within(
  trunk: Trunk,
  quotas: [Quota],
  saw: Saw = fine_saw,
  buyers: [Int] = demo_mills,
  market: Market = demo_market(),
) -> QuotaPlan {
  market.best_plan_within(trunk, saw, buyers, quotas)
}

// Returns each log's mill and grade, and where it begins and ends.
pub fn logs_of(plan: Plan) -> List<(Int, Int, Int, Int)> {
  plan.logs.map(log => (Int(log.mill), Int(log.grade), Int(log.from_cm), Int(log.to_cm)))
}

// Returns where each log begins and ends.
pub fn ends_of(plan: Plan) -> List<(Int, Int)> {
  plan.logs.map(log => (Int(log.from_cm), Int(log.to_cm)))
}

// Describes the pieces, and checks that the list of logs has the same ends.
pub fn pieces_of(plan: Plan) -> Text {
  expect plan.logs.map(log => (log.from_cm, log.to_cm))
    == plan.pieces.filter(piece => piece.kind == :log).map(piece => (piece.from_cm, piece.to_cm))
  plan.pieces.map(piece => "{piece.kind.name} {piece.from_cm}-{piece.to_cm}").join(", ")
}

// Returns what the plan is worth, and what the trunk would fetch without quotas.
pub fn values_of(answer: QuotaPlan) -> (Int, Int) {
  (answer.plan.value_cents, answer.value_without_quotas_cents)
}
