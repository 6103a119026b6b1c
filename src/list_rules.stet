// Says what a price list means, as README.md and NOTES.md describe it. The claims on
// `price_list.compile` are made of these, and none of them ever runs. They share no unit, range or
// helper with the code that they judge.

import ./list_lines { BadPriceList, Keyword, Line, Mistake }

// Reads decimal digits, with nothing around them.
pub spec fn digits_in(text: [u8]) -> Int? {
  if text.size > 0 and every c in text { '0' <= c <= '9' } {
    value_of_digits(text, 10)
  } else {
    none
  }
}

pub spec fn number_in(text: [u8]) -> Int? { digits_in(text.trim()) }

// Reads euros, with or without a point or a comma and one or two decimals.
pub spec fn cents_in(cell: [u8]) -> Int? {
  mark = cell.find_where(c => c == '.' or c == ',') else return 100 * (try digits_in(cell))
  euros = try digits_in(cell[..mark])
  decimals = try digits_in(cell[mark + 1..])
  match cell.size - (mark + 1) {
    1 => 100 * euros + 10 * decimals
    2 => 100 * euros + decimals
    else => none
  }
}

// A price goes from a cent to a million euros.
pub spec fn is_price(cell: [u8]) -> Bool {
  cents_in(cell) is some(cents) and 1 <= cents <= 100_000_000
}

pub spec fn unit_of(keyword: Keyword) -> [u8] {
  match keyword {
    :thinnest | :thickest | :middle | :allowance | :length => "cm"
    :knots => "mm"
    :rot => "%"
    :bend => "mm/m"
    :mill | :grade => ""
  }
}

// The largest number that a line may have. It's also what `any` stands for.
pub spec fn largest_of(keyword: Keyword) -> Int {
  match keyword {
    :thinnest | :thickest | :middle => 2_000
    :knots | :allowance | :length => 20_000
    :rot => 100
    :bend => 1_000
    :mill | :grade => 0
  }
}

pub spec fn is_upper_limit(keyword: Keyword) -> Bool {
  keyword is :thickest | :knots | :rot | :bend
}

// Reads a limit or an allowance, in the unit of its keyword.
pub spec fn amount_in(line: Line) -> Int? {
  if is_upper_limit(line.keyword) and line.rest == "any" { return largest_of(line.keyword) }
  number_in(try line.rest.bytes.strip_suffix(unit_of(line.keyword)))
}

// `number` was read from this line, and either isn't a number or is too large.
pub spec fn is_bad_number(number: Int?, line: Line, mistake: Mistake) -> Bool {
  value = number else return mistake == :malformed(line.keyword)
  value > largest_of(line.keyword) and mistake == :out_of_range(line.keyword)
}
