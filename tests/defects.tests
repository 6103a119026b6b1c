// The forester's own cases for knots, rot and bend.

import ../bucking { Refusal }
import ../src/samples { defect }
import ./helpers/one_grade { plan_by, strict_list }
import ./helpers/plans { cylinder, ends_of, pieces_of, plan_for }

test "a thick knot doesn't vanish in a saw cut" {
  plan = plan_by(strict_list, cylinder(821, [defect(:knot, 410, 411, 90)]))
  expect pieces_of(plan) == "waste 0-821"
  expect plan.value_cents == 0
}

test "a knot of 90 mm spoils 9 cm, whether it's given as 1 cm long or as 9" {
  (from_cm, to_cm) = each((414, 415), (410, 419))
  plan = plan_by(strict_list, cylinder(829, [defect(:knot, from_cm, to_cm, 90)]))
  expect pieces_of(plan)
    == "log 0-410, saw_cut 410-411, waste 411-418, saw_cut 418-419, log 419-829"
  expect plan.value_cents == 5_660
}

test "a knot's stretch grows by the same whole centimeters at both ends" {
  knot = defect(:knot, 412, 414, 41)
  longer = plan_by(strict_list, cylinder(826, [knot]))
  shorter = plan_by(strict_list, cylinder(825, [knot]))
  expect ends_of(longer) == [(0, 410), (416, 826)] and longer.value_cents == 5_660
  expect ends_of(shorter) == [(0, 410)] and shorter.value_cents == 2_830
}

test "what would lie beyond the butt or the tip is dropped" {
  at_butt = plan_by(strict_list, cylinder(415, [defect(:knot, 0, 1, 90)]))
  expect pieces_of(at_butt) == "waste 0-4, saw_cut 4-5, log 5-415"
  expect at_butt.value_cents == 2_830
  expect ends_of(plan_by(strict_list, cylinder(415, [defect(:knot, 414, 415, 90)]))) == [(0, 410)]
}

test "rot counts as it's given" {
  plan = plan_by(strict_list, cylinder(821, [defect(:rot, 410, 411, 90)]))
  expect ends_of(plan) == [(0, 410), (411, 821)] and plan.value_cents == 5_660
}

test "a knot is checked as it was given" {
  knot = defect(:knot, 410, 410, 90)
  expect plan_by(strict_list, cylinder(821, [knot])) fails Refusal.bad_trunk(:defect_misplaced(0))
}

test "two bends in the same wood don't add up" {
  bend = defect(:bend, 0, 1030, 6)
  expect plan_for(cylinder(1030, [bend, bend])).value_cents == 7_624
  expect plan_for(cylinder(1030, [defect(:bend, 0, 1030, 12)])).value_cents == 6_212
}
