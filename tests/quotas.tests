// The forester's own cases for quotas.

import ../bucking { QuotaPlan, Refusal }
import ../src/quota { Quota }
import ../src/samples { cone, defect, in_liters, in_logs, measured }
import ./helpers/demo {
  demo_mills, fichte_a, fichte_b, fichte_c, first_trunk, gruber, huber, industrieholz, moser,
  palette,
}
import ./helpers/one_grade { market_of, open_list }
import ./helpers/plans { cylinder, ends_of, logs_of, pieces_of, plan_for, plan_within, values_of }

test "Gruber gets a shorter log when 800 liters are left of the contract" {
  answer = plan_within(first_trunk(), [in_liters(800, gruber)])
  expect logs_of(answer.plan) == [
    (gruber, fichte_a, 0, 320),
    (huber, fichte_b, 321, 831),
    (huber, fichte_b, 832, 1342),
    (huber, fichte_c, 1343, 1753),
    (huber, fichte_c, 1754, 2164),
    (moser, industrieholz, 2165, 2365),
  ]
  expect answer.plan.logs[0].sold_length_cm == 300
  expect answer.used == [566] and values_of(answer) == (25_963, 29_621)
}

test "a quota may be reached exactly, and an empty list of them changes nothing" {
  unlimited = plan_for(cylinder(1021))
  answer = plan_within(cylinder(1021), [in_liters(706, huber)])
  expect answer.plan == unlimited
  expect logs_of(answer.plan) == [(huber, fichte_b, 0, 510), (huber, fichte_b, 511, 1021)]
  expect answer.used == [706] and values_of(answer) == (7_624, 7_624)
  expect plan_within(cylinder(1021), []) == QuotaPlan { ..answer, used: [] }
}

test "with a liter less, a log is cut shorter" {
  (liters, end_cm, used, cents) = each((705, 921, 636, 6_755), (635, 821, 566, 5_886))
  answer = plan_within(cylinder(1021), [in_liters(liters, huber)])
  expect logs_of(answer.plan) == [(huber, fichte_b, 0, 410), (huber, fichte_b, 411, end_cm)]
  expect answer.used == [used] and values_of(answer) == (cents, 7_624)
}

test "a quota on a grade sells a log under another" {
  answer = plan_within(cylinder(1021), [in_logs(1, huber, fichte_b)])
  expect logs_of(answer.plan) == [(huber, fichte_b, 0, 510), (huber, fichte_c, 511, 1021)]
  expect answer.used == [1] and answer.plan.value_cents == 6_918
}

test "with none of a grade allowed, a knotty trunk goes to another mill" {
  trunk = cylinder(1030, [defect(:knot, 0, 1030, 60)])
  answer = plan_within(trunk, [in_logs(0, huber, fichte_c)])
  expect logs_of(answer.plan)
    == [(moser, palette, 0, 245), (moser, palette, 246, 611), (moser, palette, 612, 977)]
  expect answer.used == [0] and values_of(answer) == (4_084, 6_212)
}

test "a quota on a length covers it in every grade" {
  answer = plan_within(cylinder(1021), [in_logs(1, huber, none, 500)])
  expect logs_of(answer.plan) == [(huber, fichte_b, 0, 410), (huber, fichte_b, 411, 921)]
  expect answer.used == [1] and answer.plan.value_cents == 6_755
}

test "a log counts against every quota that covers it" {
  quotas = [in_liters(640, huber), in_logs(0, huber, fichte_b, 500), in_logs(1, huber, fichte_b)]
  answer = plan_within(cylinder(1021), quotas, buyers: [huber])
  expect logs_of(answer.plan) == [(huber, fichte_b, 0, 410), (huber, fichte_c, 411, 921)]
  expect answer.used == [636, 0, 1] and answer.plan.value_cents == 6_049
}

test "a log moves up the trunk until it's thin enough for the quota" {
  answer = plan_within(cone(1000, 400, 300), [in_liters(350, huber)], buyers: [huber])
  expect logs_of(answer.plan) == [(huber, fichte_b, 401, 811)]
  expect answer.used == [342] and values_of(answer) == (3_557, 9_344)
}

test "a quota doesn't make its mill a buyer" {
  answer =
    plan_within(cone(1000, 400, 300), [in_liters(300, huber), in_logs(5, moser)], buyers: [huber])
  expect pieces_of(answer.plan) == "waste 0-1000"
  expect answer.used == [0, 0] and values_of(answer) == (0, 9_344)
}

fn as_second(quota: Quota, buyers: [Int]) -> QuotaPlan {
  plan_within(cylinder(1021), [in_liters(700, huber), quota], buyers: buyers)
}

test "a bad quota is refused by its number, even if its mill isn't a buyer" {
  buyers = demo_mills[..each(0, 3)]
  expect as_second(in_logs(1, 3), buyers) fails Refusal.bad_quota(:unknown_mill(1))
  expect as_second(in_logs(1, huber, fichte_a), buyers) fails Refusal.bad_quota(:unknown_grade(1))
  expect as_second(in_logs(-1, gruber), buyers) fails Refusal.bad_quota(:negative_amount(1))

  unlisted = each(in_logs(1, huber, none, 510), in_logs(1, moser, palette, 200))
  expect as_second(unlisted, buyers) fails Refusal.bad_quota(:unlisted_length(1))
}

test "a quota with no grade may name a length from any of its mill's" {
  answer = as_second(in_logs(0, moser, none, 200), demo_mills)
  expect answer.plan.value_cents == 6_755
}

test "a long trunk keeps two tight quotas among two loose ones" {
  trunk = measured(3000, [(0, 650), (130, 580), (1000, 480), (2000, 330), (3000, 120)])
  answer = plan_within(trunk, [
    in_liters(1_000, huber),
    in_logs(1, gruber),
    in_liters(20_000, moser),
    in_liters(50_000, gruber),
  ])

  expect answer.plan.logs.size == 8
  expect logs_of(answer.plan).filter(((mill, _, _, _)) => mill == huber)
    == [(huber, fichte_b, 1284, 1794), (huber, fichte_b, 1795, 2305)]
  expect answer.used == [999, 1, 1_534, 1_232] and values_of(answer) == (45_790, 66_846)
}

test "a log of 0 liters gets past a quota of 0 liters, but counts as a log" {
  (trunk, market) = (cone(201, 20, 20), market_of(open_list("length 100 cm 100")))
  by_liters = plan_within(trunk, [in_liters(0, 0)], buyers: [0], market: market)
  expect ends_of(by_liters.plan) == [(0, 100), (101, 201)]
  expect by_liters.used == [0] and by_liters.plan.value_cents == 0

  by_logs = plan_within(trunk, [in_logs(1, 0)], buyers: [0], market: market)
  expect ends_of(by_logs.plan) == [(0, 100)] and by_logs.used == [1]
}
