// The forester's own cases for a mill that has two price lists. Huber's second is added after the
// demo's three.

import ../bucking { Market, QuotaPlan, Refusal, Saw }
import ../src/quota { Quota }
import ../src/samples { in_liters, in_logs }
import ./helpers/demo {
  demo_market, demo_mills, fichte_b, fichte_c, gruber, huber, huber_list, moser, palette,
}
import ./helpers/plans { cylinder, fine_saw, logs_of, plan_for, plan_within, values_of }

const new_huber = 3
const new_fichte_b = 5
const new_fichte_c = 6
const all_four = [huber, gruber, moser, new_huber]

fn market_with(second_list: [u8]) -> Market {
  var market = demo_market()
  expect market.add_price_list(second_list) == new_huber
  market
}

// Plans a sound trunk of 1030 cm, once Huber's second list has taken the place of the first.
fn after_new_prices(quota: Quota, second_list: [u8] = huber_list) -> QuotaPlan {
  buyers = [gruber, moser, new_huber]
  plan_within(cylinder(1030), [quota], buyers: buyers, market: market_with(second_list))
}

test "a filled contract stays filled after new prices" {
  answer = after_new_prices(in_liters(0, huber))
  expect logs_of(answer.plan)
    == [(moser, palette, 0, 245), (moser, palette, 246, 611), (moser, palette, 612, 977)]
  expect answer.used == [0] and values_of(answer) == (4_084, 7_624)
}

test "a quota for the old list counts the new one's logs" {
  answer = after_new_prices(in_liters(400, huber))
  expect logs_of(answer.plan)
    == [(moser, palette, 0, 245), (moser, palette, 246, 491), (new_huber, new_fichte_b, 492, 1002)]
  expect answer.used == [353] and values_of(answer) == (5_784, 7_624)
}

test "a quota for the new list counts the old one's logs" {
  quotas = [in_liters(400, new_huber)]
  answer = plan_within(cylinder(1030), quotas, buyers: demo_mills, market: market_with(huber_list))
  expect logs_of(answer.plan)
    == [(huber, fichte_b, 0, 510), (moser, palette, 511, 756), (moser, palette, 757, 1002)]
  expect answer.used == [353] and answer.plan.value_cents == 5_784
}

test "a quota for a grade covers the grade of that name in the new list" {
  answer = after_new_prices(in_logs(0, huber, fichte_b))
  expect logs_of(answer.plan)
    == [(new_huber, new_fichte_c, 0, 510), (new_huber, new_fichte_c, 511, 1021)]
  expect answer.plan.logs.all(log => log.sold_length_cm == 500)
  expect answer.used == [0] and answer.plan.value_cents == 6_212
}

test "a quota's grade has to be from the list that it names" {
  expect after_new_prices(in_logs(0, huber, new_fichte_b)) fails Refusal.bad_quota(
    :unknown_grade(0)
  )
}

test "a list with any other name is another mill" {
  name = each("Sägewerk Huber Kiefer", "Sägewerk huber", "Sägewerk  Huber", "Sägewerk")
  answer = after_new_prices(in_liters(0, huber), huber_list.replace("Sägewerk Huber", name))
  expect logs_of(answer.plan)
    == [(new_huber, new_fichte_b, 0, 510), (new_huber, new_fichte_b, 511, 1021)]
  expect answer.used == [0] and answer.plan.value_cents == 7_624
}

test "the older list wins a tie, whatever the buyers' order, and comes under the new one's quota" {
  (market, buyers) = (market_with(huber_list), [new_huber, moser, gruber, huber])
  plan = plan_for(cylinder(1030), buyers: buyers, market: market)
  expect logs_of(plan) == [(huber, fichte_b, 0, 510), (huber, fichte_b, 511, 1021)]
  expect plan.value_cents == 7_624

  answer = plan_within(cylinder(1030), [in_logs(1, new_huber)], buyers: buyers, market: market)
  expect logs_of(answer.plan)
    == [(huber, fichte_b, 0, 510), (moser, palette, 511, 756), (moser, palette, 757, 1002)]
  expect answer.used == [1] and answer.plan.value_cents == 5_784
}

// Huber's second list has a row for 450 cm in place of Fichte B's for 400 cm.
fn market_with_450() -> Market {
  old_row = "length 400 cm   78,00   94,00   104,00   98,00"
  market_with(huber_list.replace(old_row, "length 450 cm 78,00 94,00 120,00 98,00"))
}

test "a length that only the new list has is sold, and only a quota for that list may name it" {
  (trunk, market) = (cylinder(1030), market_with_450())
  plan = plan_for(trunk, fine_saw, all_four, market)
  expect logs_of(plan) == [(new_huber, new_fichte_b, 0, 460), (new_huber, new_fichte_b, 461, 921)]
  expect plan.value_cents == 7_632

  (for_new, for_old) = (in_logs(1, new_huber, none, 450), in_logs(1, huber, none, 450))
  answer = plan_within(trunk, [for_new], fine_saw, all_four, market)
  expect logs_of(answer.plan) == [(huber, fichte_b, 0, 510), (new_huber, new_fichte_b, 511, 971)]
  expect answer.plan.value_cents == 7_628

  refusal = Refusal.bad_quota(:unlisted_length(0))
  expect plan_within(trunk, [for_old], fine_saw, all_four, market) fails refusal
}

test "a quota for a grade covers a length that only the new list has, even if the log runs on" {
  (quota, saw) = (in_logs(1, huber, fichte_b), Saw { grid_cm: 10, kerf_cm: 1, overlength_cm: 50 })
  answer = plan_within(cylinder(1030), [quota], saw, all_four, market_with_450())
  expect logs_of(answer.plan) == [(huber, fichte_c, 0, 519), (new_huber, new_fichte_b, 520, 1030)]
  expect answer.used == [1] and answer.plan.value_cents == 6_922
}

test "the spaces around a mill's name don't count, but the way that an umlaut is encoded does" {
  (name, cents) = each(("\tSägewerk Huber  ", 4_084), ("Sa\u{308}gewerk Huber", 7_624))
  answer = after_new_prices(in_liters(0, huber), huber_list.replace("Sägewerk Huber", name))
  expect answer.plan.value_cents == cents
}
