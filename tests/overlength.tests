// The forester's own cases for the overlength, with the demo's three price lists.

import ../bucking { Plan, Saw }
import ../src/samples { defect, in_liters }
import ./helpers/demo { fichte_b, first_trunk, huber }
import ./helpers/plans { cylinder, ends_of, pieces_of, plan_for, plan_within }

fn saw_with(overlength_cm: Int, kerf_cm: Int = 1) -> Saw {
  Saw { grid_cm: 10, kerf_cm, overlength_cm }
}

test "a disc is left on a log, and isn't paid for" {
  plan = plan_for(cylinder(1030), saw_with(9))
  expect pieces_of(plan) == "log 0-519, saw_cut 519-520, log 520-1030"
  expect plan.logs.all(log => log.grade == fichte_b and log.sold_length_cm == 500)
  expect plan.logs.all(log => log.liters == 353) and plan.value_cents == 7_624
}

test "a disc that's longer than the overlength is sawn off, as it is if none is set" {
  saw = each(saw_with(8), saw_with(0), Saw { grid_cm: 10, kerf_cm: 1 })
  expect pieces_of(plan_for(cylinder(1030), saw))
    == "log 0-510, saw_cut 510-511, waste 511-519, saw_cut 519-520, log 520-1030"
}

test "the last log runs on to the tip, or not at all" {
  (enough, short) = (plan_for(cylinder(1045), saw_with(15)), plan_for(cylinder(1045), saw_with(14)))
  expect pieces_of(enough) == "log 0-519, saw_cut 519-520, log 520-1045"
  expect pieces_of(short)
    == "log 0-519, saw_cut 519-520, log 520-1030, saw_cut 1030-1031, waste 1031-1045"
  expect enough.value_cents == 7_624 and short.value_cents == 7_624
}

test "a log runs on to one wide cut below the next" {
  expect pieces_of(plan_for(cylinder(1030), saw_with(4, kerf_cm: 6)))
    == "log 0-514, saw_cut 514-520, log 520-1030"
  expect pieces_of(plan_for(cylinder(1030), saw_with(3, kerf_cm: 6)))
    == "log 0-510, saw_cut 510-516, saw_cut 516-520, log 520-1030"
}

test "a cut of no width is saved too" {
  expect pieces_of(plan_for(cylinder(1030), saw_with(10, kerf_cm: 0)))
    == "log 0-510, saw_cut 510-510, log 510-1030"
  expect pieces_of(plan_for(cylinder(1030), saw_with(9, kerf_cm: 0)))
    == "log 0-510, saw_cut 510-510, log 510-1020, saw_cut 1020-1020, waste 1020-1030"
}

test "waste at the butt stays" {
  plan = plan_for(cylinder(1040, [defect(:rot, 0, 5, 60)]), saw_with(20))
  expect pieces_of(plan) == "waste 0-9, saw_cut 9-10, log 10-529, saw_cut 529-530, log 530-1040"
  expect plan.value_cents == 7_624
}

test "the extra wood counts against no quota" {
  quotas = [in_liters(705, huber)]
  answer = plan_within(cylinder(1030), quotas, saw_with(50))
  expect pieces_of(answer.plan)
    == "log 0-419, saw_cut 419-420, log 420-930, saw_cut 930-931, waste 931-1030"
  expect answer.plan.logs.map(log => Int(log.sold_length_cm)) == [400, 500]
  expect answer.used == [636]
  expect answer.plan.value_cents == 6_755 and answer.value_without_quotas_cents == 7_624
}

fn cuts_in(plan: Plan) -> Int { plan.pieces.count(piece => piece.kind == :saw_cut) }

test "the demo's first trunk takes five cuts in place of nine" {
  (plan, exact) = (plan_for(first_trunk(), saw_with(10)), plan_for(first_trunk(), saw_with(0)))
  expect ends_of(plan) == [(0, 529), (530, 1049), (1050, 1569), (1570, 2089), (2090, 2290)]
  expect pieces_of(plan).ends_with("waste 2291-2400")
  expect cuts_in(plan) == 5 and cuts_in(exact) == 9
  expect plan.value_cents == 29_135 and exact.value_cents == 29_135
}

// A mill takes no extra wood outside its limits, even unpaid.
test "a rotten disc is sawn off, and a sound one on the same trunk is left on" {
  plan = plan_for(cylinder(1045, [defect(:rot, 512, 516, 60)]), saw_with(50))
  expect pieces_of(plan)
    == "log 0-510, saw_cut 510-511, waste 511-519, saw_cut 519-520, log 520-1045"
}

test "a knot that's too thick for a log's own grade is sawn off, though another would take it" {
  plan = plan_for(cylinder(1030, [defect(:knot, 512, 518, 60)]), saw_with(50))
  expect pieces_of(plan)
    == "log 0-510, saw_cut 510-511, waste 511-519, saw_cut 519-520, log 520-1030"
}
