// The forester's own cases for how a price list's lines end, and for a list that was cut short.

import random
import ../bucking { Market, explain_price_list }
import ../src/list_lines { BadPriceList }
import ./helpers/demo { demo_market, huber_list }
import ./helpers/mills { draw_mill }
import ./helpers/one_grade { open_list, plan_by, strict_list }
import ./helpers/plans { cylinder, ends_of }

test "a row of prices after a comment that ends with a CR alone isn't lost" {
  plan = plan_by("{strict_list}# long logs\rlength 500 cm 200\n", cylinder(510))
  expect ends_of(plan) == [(0, 510)] and plan.logs[0].liters == 353
  expect plan.value_cents == 7_060
}

test "a form feed or a Unicode line separator doesn't end a comment" {
  (separator, cents) = each(("\u{c}", 2_830), ("\u{2028}", 2_830), ("\n", 7_060))
  list = "{open_list("length 400 cm 100")}# long logs{separator}length 500 cm 200\n"
  expect plan_by(list, cylinder(500)).value_cents == cents
}

test "a list means the same, and is refused at the same line, with each line end" {
  list = strict_list.replace("\n", each("\n", "\r\n", "\r"))
  expect plan_by(list, cylinder(510)).value_cents == 2_830
  expect plan_by(list.replace("rot 0 %", "rot 0 mm"), cylinder(510)) fails BadPriceList {
    line: 6,
    mistake: :malformed(:rot),
  }
}

// Returns the message that a list is refused with, and checks that this adds nothing.
fn refusal_of(list: [u8]) -> Text? {
  var market = demo_market()
  _ = market.add_price_list(list) catch bad {
    expect market == demo_market()
    return explain_price_list(bad)
  }

  none
}

fn cut_short_at(line: Int) -> Text {
  "line {line}: the list may be cut short, and needs a line end after its last line"
}

test "a list that's cut off inside a price is refused at that line" {
  at = huber_list.find_bytes("98,00") else panic("the list has that price")
  expect refusal_of(huber_list[..at + 1]) == cut_short_at(12)
}

test "a list needs its last line end, of any kind" {
  end = each("\n", "\r\n", "\r")
  list = huber_list.replace("\n", end)
  expect refusal_of(list) is none
  expect refusal_of(list[..list.size - end.size]) == cut_short_at(24)
}

test "so does a last line that's a comment, or only spaces" {
  expect refusal_of(concat([huber_list, each("# more", "  ")])) == cut_short_at(25)
}

test "any other mistake is reported before a missing line end" {
  expect refusal_of("") == "line 1: a line such as `mill Sägewerk Huber` is missing"

  at = huber_list.find_bytes("98,00") else panic("the list has that price")
  expect refusal_of(huber_list[..at])
    == "line 12: there must be one price or `-` for each column of `middle`"
  expect refusal_of(huber_list[..at + 1].replace("40 mm", "4 cm"))
    == "line 7: write this like `knots 40 mm`"
}

test "wherever a list is cut off, it's refused unless that's between two lines" (seed: u64) {
  var rng = random.new(seed)
  list = draw_mill(edit rng).price_list(edit rng)
  for at, last_byte in list.bytes {
    var market = Market.new()
    _ = market.add_price_list(list.bytes[..at + 1]) catch _ { continue }
    expect last_byte is '\n' | '\r'
  }
}
