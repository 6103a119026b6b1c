// The forester's own cases for a mill that has two price lists. Huber's second is added after the
// demo's three.

import ../bucking { Market, QuotaPlan, Refusal }
import ../src/quota { Quota }
import ../src/samples { in_liters, in_logs }
import ./helpers/demo {
  demo_market, demo_mills, fichte_b, gruber, huber, huber_list, moser, palette,
}
import ./helpers/plans { cylinder, logs_of, plan_within, values_of }

const new_huber = 3
const new_fichte_b = 5
const new_fichte_c = 6

fn market_with(second_list: [u8]) -> Market {
  var market = demo_market()
  expect market.add_price_list(second_list) == new_huber
  market
}

// Plans a sound trunk of 1030 cm, once Huber's second list has taken the place of the first.
fn after_new_prices(quota: Quota, second_list: [u8] = huber_list) -> QuotaPlan {
  buyers = [gruber, moser, new_huber]
  plan_within(cylinder(1030), [quota], buyers: buyers, market: market_with(second_list))
}

test "a filled contract stays filled after new prices" {
  answer = after_new_prices(in_liters(0, huber))
  expect logs_of(answer.plan)
    == [(moser, palette, 0, 245), (moser, palette, 246, 611), (moser, palette, 612, 977)]
  expect answer.used == [0] and values_of(answer) == (4_084, 7_624)
}

test "a quota for the old list counts the new one's logs" {
  answer = after_new_prices(in_liters(400, huber))
  expect logs_of(answer.plan)
    == [(moser, palette, 0, 245), (moser, palette, 246, 491), (new_huber, new_fichte_b, 492, 1002)]
  expect answer.used == [353] and values_of(answer) == (5_784, 7_624)
}

test "a quota for the new list counts the old one's logs" {
  quotas = [in_liters(400, new_huber)]
  answer = plan_within(cylinder(1030), quotas, buyers: demo_mills, market: market_with(huber_list))
  expect logs_of(answer.plan)
    == [(huber, fichte_b, 0, 510), (moser, palette, 511, 756), (moser, palette, 757, 1002)]
  expect answer.used == [353] and answer.plan.value_cents == 5_784
}

test "a quota for a grade covers the grade of that name in the new list" {
  answer = after_new_prices(in_logs(0, huber, fichte_b))
  expect logs_of(answer.plan)
    == [(new_huber, new_fichte_c, 0, 510), (new_huber, new_fichte_c, 511, 1021)]
  expect answer.plan.logs.all(log => log.sold_length_cm == 500)
  expect answer.used == [0] and answer.plan.value_cents == 6_212
}

test "a quota's grade has to be from the list that it names" {
  expect after_new_prices(in_logs(0, huber, new_fichte_b)) fails Refusal.bad_quota(
    :unknown_grade(0)
  )
}

test "a list with any other name is another mill" {
  name = each("Sägewerk Huber Kiefer", "Sägewerk huber", "Sägewerk  Huber", "Sägewerk")
  answer = after_new_prices(in_liters(0, huber), huber_list.replace("Sägewerk Huber", name))
  expect logs_of(answer.plan)
    == [(new_huber, new_fichte_b, 0, 510), (new_huber, new_fichte_b, 511, 1021)]
  expect answer.used == [0] and answer.plan.value_cents == 7_624
}
