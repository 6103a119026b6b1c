// The forester's own cases for a trunk's diameters.

import ../bucking { explain_refusal }
import ../src/samples { in_liters, measured }
import ../src/trunk { Trunk }
import ./helpers/demo { huber }
import ./helpers/one_grade { open_list, plan_by }
import ./helpers/plans { ends_of, plan_for, plan_within }

fn trunk_with(middle_mm: Int, tip_mm: Int = 300) -> Trunk {
  measured(1000, [(0, 400), (500, middle_mm), (1000, tip_mm)])
}

// Returns the trunk's value in cents, or the message that it's refused with.
fn answer_for(trunk: Trunk, has_quotas: Bool) -> Text {
  plan = (if has_quotas {
    plan_within(trunk, [in_liters(50_000, huber)]).plan
  } else {
    plan_for(trunk)
  }) catch refusal {
    return explain_refusal(refusal)
  }

  "{plan.value_cents}"
}

test "a diameter that's more than twice the one before it is refused, with both their numbers" {
  has_quotas = each(false, true)
  expect answer_for(trunk_with(each(3500, 801)), has_quotas)
    == "diameter 2 is more than twice diameter 1, so one of them must be wrong"
  expect answer_for(trunk_with(each(0, 149)), has_quotas)
    == "diameter 3 is more than twice diameter 2, so one of them must be wrong"
}

test "a trunk may double, and thin as fast as it likes" {
  (trunk, cents) =
    each((trunk_with(350), 9_344), (trunk_with(150), 4_796), (trunk_with(350, tip_mm: 0), 6_773))

  expect answer_for(trunk, each(false, true)) == "{cents}"
}

test "a diameter that's out of range is refused as that" {
  expect answer_for(trunk_with(20_001), each(false, true))
    == "diameter 2 must be from 0 to 20000 mm"
}

test "the middle of an odd length is taken half a centimeter nearer the butt" {
  trunk = measured(401, [(0, 299), (200, 299), (201, 310), (401, 310)])
  plan = plan_by(open_list("length 401 cm 100"), trunk)
  expect ends_of(plan) == [(0, 401)] and plan.logs[0].middle_cm == 29
  expect plan.logs[0].liters == 265 and plan.value_cents == 2_650
}
