// The forester's own cases for which mistake is reported when a call has several.

import ../bucking { Refusal, Saw }
import ../src/samples { defect, in_liters, measured }
import ../src/trunk { Trunk }
import ./helpers/demo { huber }
import ./helpers/plans { cylinder, plan_for, plan_within }

test "a bad overlength is refused, after the kerf and before the buyers, trunk and quotas" {
  (kerf_cm, refusal) = each((1, Refusal.overlength_out_of_range), (-1, Refusal.kerf_out_of_range))
  saw = Saw { grid_cm: 10, kerf_cm, overlength_cm: each(-1, 51) }
  (trunk, mill) = (cylinder(each(1030, 0)), each(huber, 3))
  expect plan_for(trunk, saw, [mill]) fails refusal
  expect plan_within(trunk, [in_liters(705, mill)], saw, [mill]) fails refusal
}

test "any other mistake is reported before a jump in diameters, even one in a quota" {
  slip = measured(1000, [(0, 400), (500, 3500), (1000, 300)])
  expect plan_for(Trunk { ..slip, length_cm: 1001 }) fails Refusal.bad_trunk(:tip_not_measured)
  expect plan_within(slip, [in_liters(-1, huber)]) fails Refusal.bad_quota(:negative_amount(0))

  no_tip = measured(1000, [(0, 400), (500, 3500), (1000, -1)])
  expect plan_for(no_tip) fails Refusal.bad_trunk(:diameter_out_of_range(2))

  rotten = Trunk { ..slip, defects: [defect(:rot, 0, 5, 101)] }
  expect plan_for(rotten) fails Refusal.bad_trunk(:defect_out_of_range(0))
}
