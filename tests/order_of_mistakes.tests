// The forester's own cases for which mistake is reported when a call has several.

import ../bucking { QuotaPlan, Refusal, Saw }
import ../src/quota { Quota }
import ../src/samples { defect, in_liters, measured }
import ../src/trunk { Trunk }
import ./helpers/demo { gruber, huber, moser }
import ./helpers/plans { cylinder, plan_for, plan_within }

test "a bad overlength is refused, after the kerf and before the buyers, trunk and quotas" {
  (kerf_cm, refusal) = each((1, Refusal.overlength_out_of_range), (-1, Refusal.kerf_out_of_range))
  saw = Saw { grid_cm: 10, kerf_cm, overlength_cm: each(-1, 51) }
  (trunk, mill) = (cylinder(each(1030, 0)), each(huber, 3))
  expect plan_for(trunk, saw, [mill]) fails refusal
  expect plan_within(trunk, [in_liters(705, mill)], saw, [mill]) fails refusal
}

test "any other mistake is reported before a jump in diameters, even one in a quota" {
  slip = measured(1000, [(0, 400), (500, 3500), (1000, 300)])
  expect plan_for(Trunk { ..slip, length_cm: 1001 }) fails Refusal.bad_trunk(:tip_not_measured)
  expect plan_within(slip, [in_liters(-1, huber)]) fails Refusal.bad_quota(:negative_amount(0))

  no_tip = measured(1000, [(0, 400), (500, 3500), (1000, -1)])
  expect plan_for(no_tip) fails Refusal.bad_trunk(:diameter_out_of_range(2))

  rotten = Trunk { ..slip, defects: [defect(:rot, 0, 5, 101)] }
  expect plan_for(rotten) fails Refusal.bad_trunk(:defect_out_of_range(0))
}

type Call { trunk: Trunk, quota: Quota, saw: Saw, buyers: List<Int> }

fn Call.answer(self) -> QuotaPlan { plan_within(@trunk, [@quota], @saw, @buyers) }

test "seven mistakes are reported one at a time, as each is mended" {
  slip = measured(1000, [(0, 400), (500, 3500), (1000, 300)])
  var call = Call {
    trunk: Trunk { ..slip, defects: [defect(:rot, 0, 5, 101)] },
    quota: in_liters(-1, huber),
    saw: Saw { grid_cm: 0, kerf_cm: -1, overlength_cm: 51 },
    buyers: [huber, 9],
  }

  expect call.answer() fails Refusal.grid_out_of_range
  call.saw.grid_cm = 1
  expect call.answer() fails Refusal.kerf_out_of_range
  call.saw.kerf_cm = 1
  expect call.answer() fails Refusal.overlength_out_of_range
  call.saw.overlength_cm = 0
  expect call.answer() fails Refusal.unknown_buyer(1)
  call.buyers = [huber, gruber, moser]
  expect call.answer() fails Refusal.bad_trunk(:defect_out_of_range(0))
  call.trunk.defects = []
  expect call.answer() fails Refusal.bad_quota(:negative_amount(0))
  call.quota.amount = 1_000
  expect call.answer() fails Refusal.bad_trunk(:diameter_jumps(1))
  call.trunk.diameters[1].mm = 350

  answer = call.answer()
  expect answer.used == [882] and answer.plan.value_cents == 9_344
}
