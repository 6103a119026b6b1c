// The forester's own cases for a mill that has two price lists. Huber's is added again after the
// demo's three.

import ../bucking { QuotaPlan, Refusal, Saw }
import ../src/quota { Quota }
import ../src/samples { cone, in_liters, in_logs }
import ./demo { demo_market, fichte_b, gruber, huber, huber_list, moser }

const new_huber = 3
const new_fichte_b = 5
const new_fichte_c = 6

fn plan_for(
  quota: Quota,
  buyers: [Int] = [gruber, moser, new_huber],
  name: Str = "Sägewerk Huber",
) -> QuotaPlan {
  var market = demo_market()
  expect market.add_price_list(huber_list.replace("Sägewerk Huber", name)) == new_huber
  market.best_plan_within(cone(1030, 300, 300), Saw { grid_cm: 1, kerf_cm: 1 }, buyers, [quota])
}

// Returns each log's mill, and where it begins and ends.
fn logs_of(answer: QuotaPlan) -> List<(Int, Int, Int)> {
  answer.plan.logs.map(log => (Int(log.mill), Int(log.from_cm), Int(log.to_cm)))
}

test "a filled contract stays filled after new prices" {
  answer = plan_for(in_liters(0, huber))
  expect logs_of(answer) == [(moser, 0, 245), (moser, 246, 611), (moser, 612, 977)]
  expect answer.used == [0] and answer.plan.value_cents == 4_084
  expect answer.value_without_quotas_cents == 7_624
}

test "a quota for the old list counts the new one's logs" {
  answer = plan_for(in_liters(400, huber))
  expect logs_of(answer) == [(moser, 0, 245), (moser, 246, 491), (new_huber, 492, 1002)]
  expect answer.plan.logs[2].grade == new_fichte_b
  expect answer.used == [353] and answer.plan.value_cents == 5_784
  expect answer.value_without_quotas_cents == 7_624
}

test "a quota for the new list counts the old one's logs" {
  answer = plan_for(in_liters(400, new_huber), [huber, gruber, moser])
  expect logs_of(answer) == [(huber, 0, 510), (moser, 511, 756), (moser, 757, 1002)]
  expect answer.plan.logs[0].grade == fichte_b
  expect answer.used == [353] and answer.plan.value_cents == 5_784
}

test "a quota for a grade covers the grade of that name in the new list" {
  answer = plan_for(in_logs(0, huber, fichte_b))
  expect answer.plan.logs.map(log => (Int(log.mill), Int(log.grade), Int(log.sold_length_cm)))
    == [(new_huber, new_fichte_c, 500), (new_huber, new_fichte_c, 500)]
  expect answer.used == [0] and answer.plan.value_cents == 6_212
}

test "a quota's grade has to be from the list that it names" {
  expect plan_for(in_logs(0, huber, new_fichte_b)) fails Refusal.bad_quota(:unknown_grade(0))
}

test "a list with any other name is another mill" {
  name = each("Sägewerk Huber Kiefer", "Sägewerk huber", "Sägewerk  Huber", "Sägewerk")
  answer = plan_for(in_liters(0, huber), name: name)
  expect logs_of(answer) == [(new_huber, 0, 510), (new_huber, 511, 1021)]
  expect answer.used == [0] and answer.plan.value_cents == 7_624
}
