// Says what a price list means, as README.md and NOTES.md describe it. The claims on
// `price_list.compile` are made of these, and none of them ever runs. Each unit and range is
// written out again here, so that a slip in the code's own is caught.

import ./grade { Grade, Limits, Price, Row }
import ./list_lines { BadPriceList, Keyword, Line, Mistake }

// Every line of the text, without the spaces around it or a byte order mark.
pub spec fn all_lines(text: [u8]) -> [List<u8>] {
  between_line_ends(text.strip_prefix("\u{feff}") else text).map(raw => raw.trim())
}

// A line ends with LF, CR LF or a CR alone.
pub spec fn between_line_ends(text: [u8]) -> [List<u8>] {
  decreases text.size

  end = text.find_where(c => c == '\r' or c == '\n') else return [text]
  next = if text[end] == '\r' and text.get(end + 1) == '\n' { end + 2 } else { end + 1 }
  [text[..end]] + between_line_ends(text[next..])
}

// Whichever line end a list is written with, no line is lost, added or moved to another number.
pub proof fn any_line_end_will_do(lines: [List<u8>], end: [u8]) {
  require end == "\n" or end == "\r\n" or end == "\r"
  require lines.size > 0, every line in lines { not line.has('\r') and not line.has('\n') }
  claim between_line_ends(lines.join(end)) == lines
  decreases lines.size

  if lines.size > 1 { any_line_end_will_do(lines[1..], end) }
}

pub spec fn ends_with_line_end(text: [u8]) -> Bool { text.last() == '\n' or text.last() == '\r' }

// `bad` names the text's last line, and that has no line end.
pub spec fn is_cut_short(text: [u8], bad: BadPriceList) -> Bool {
  bad.mistake == :cut_short
    and bad.line == between_line_ends(text).size
    and not ends_with_line_end(text)
}

// A line's first word, or none if it's blank or a comment.
pub spec fn keyword_in(raw: [u8]) -> [u8]? {
  word = try raw.word_list().first()
  if word.starts_with("#") { none } else { word }
}

// `lines` are just those lines that aren't blank or comments, in order, each with its number.
pub spec fn are_lines_of(lines: [Line], raws: [List<u8>]) -> Bool {
  every i in 1..lines.size { lines[i - 1].number < lines[i].number }
    and every line in lines {
      raws.get(line.number - 1) is some(raw) and is_line_of(line, raw)
    }
    and every i, raw in raws {
      keyword_in(raw) is none or any line in lines { line.number == i + 1 }
    }
}

pub spec fn is_line_of(line: Line, raw: [u8]) -> Bool {
  keyword_in(raw) is some(word)
    and word == line.keyword.name
    and raw.strip_prefix(word) is some(rest)
    and line.rest == rest.trim()
}

// Reads decimal digits, with nothing around them.
pub spec fn digits_in(text: [u8]) -> Int? {
  if text.size > 0 and every c in text { '0' <= c <= '9' } {
    value_of_digits(text, 10)
  } else {
    none
  }
}

pub spec fn number_in(text: [u8]) -> Int? { digits_in(text.trim()) }

// Reads euros, with or without a point or a comma and one or two decimals.
pub spec fn cents_in(cell: [u8]) -> Int? {
  mark = cell.find_where(c => c == '.' or c == ',') else return 100 * (try digits_in(cell))
  euros = try digits_in(cell[..mark])
  decimals = try digits_in(cell[mark + 1..])
  match cell.size - (mark + 1) {
    1 => 100 * euros + 10 * decimals
    2 => 100 * euros + decimals
    else => none
  }
}

// A price goes from a cent to a million euros.
pub spec fn is_price(cell: [u8]) -> Bool {
  cents_in(cell) is some(cents) and 1 <= cents <= 100_000_000
}

pub spec fn unit_of(keyword: Keyword) -> [u8] {
  match keyword {
    :thinnest | :thickest | :middle | :allowance | :length => "cm"
    :knots => "mm"
    :rot => "%"
    :bend => "mm/m"
    :mill | :grade => ""
  }
}

// The largest number that a line may have. It's also what `any` stands for.
pub spec fn largest_of(keyword: Keyword) -> Int {
  match keyword {
    :thinnest | :thickest | :middle => 2_000
    :knots | :allowance | :length => 20_000
    :rot => 100
    :bend => 1_000
    :mill | :grade => 0
  }
}

pub spec fn is_upper_limit(keyword: Keyword) -> Bool {
  keyword is :thickest | :knots | :rot | :bend
}

// Reads a limit or an allowance, in the unit of its keyword.
pub spec fn amount_in(line: Line) -> Int? {
  if is_upper_limit(line.keyword) and line.rest == "any" { return largest_of(line.keyword) }
  number_in(try line.rest.bytes.strip_suffix(unit_of(line.keyword)))
}

// A column's thinnest and thickest diameters. Each is none if it can't be read.
pub spec data Ends { thinnest_cm: Int?, thickest_cm: Int? }

// Reads "20-24" or "30+".
pub spec fn ends_in(word: [u8]) -> Ends {
  if word.strip_suffix("+") is some(digits) {
    return Ends { thinnest_cm: number_in(digits), thickest_cm: largest_of(:middle) }
  }

  (thinnest, some(thickest)) = word.cut('-')
    else return Ends { thinnest_cm: none, thickest_cm: none }
  Ends { thinnest_cm: number_in(thinnest), thickest_cm: number_in(thickest) }
}

pub spec fn columns_in(middle: Line) -> [Ends] {
  middle.rest.word_list().map(word => ends_in(word))
}

// Reads the part of a `length` line that's before its unit.
pub spec fn length_in(line: Line) -> Int? {
  at = first_split_index(line.rest, unit_of(:length), 0)
  if at < 0 { none } else { number_in(line.rest.bytes[..at]) }
}

// The words of a `length` line that are after its unit.
pub spec fn cells_in(line: Line) -> [List<u8>] {
  at = first_split_index(line.rest, unit_of(:length), 0)
  if at < 0 { [] } else { line.rest.bytes[at + unit_of(:length).size..].word_list() }
}

// The row has the line's length, and a price for just those columns that the line gives one for.
pub spec fn is_row_of(row: Row, line: Line, columns: [Ends]) -> Bool {
  cells = cells_in(line)
  length_in(line) == row.length_cm and cells.size == columns.size and every price: Price {
    row.prices.has(price) == any i in 0..cells.size { is_price_of(price, columns[i], cells[i]) }
  }
}

pub spec fn is_price_of(price: Price, column: Ends, cell: [u8]) -> Bool {
  column.thinnest_cm == price.thinnest_cm
    and column.thickest_cm == price.thickest_cm
    and cents_in(cell) == price.cents
}

pub spec fn lines_with(lines: [Line], keyword: Keyword) -> [Line] {
  lines.filter(line => line.keyword == keyword)
}

// Each grade has a heading, which is its `grade` line, and a body that goes up to the next heading.
pub spec fn headings_in(lines: [Line]) -> [Line] { lines_with(lines, :grade) }

pub spec fn split_at_headings(lines: [Line]) -> [List<Line>] {
  lines.split_where(line => line.keyword == :grade)
}

pub spec fn body_in(lines: [Line], grade: Int) -> [Line] {
  opaque
  split_at_headings(lines).get(grade + 1) else []
}

// The amount on the one line that has this keyword.
pub spec fn stated(body: [Line], keyword: Keyword) -> Int? {
  [line] = lines_with(body, keyword) else return none
  amount_in(line)
}

pub spec fn are_limits_of(limits: Limits, body: [Line]) -> Bool {
  stated(body, :thinnest) is some(thinnest_cm)
    and stated(body, :thickest) is some(thickest_cm)
    and limits.thinnest_mm == 10 * thinnest_cm
    and limits.thickest_mm == 10 * thickest_cm
    and stated(body, :knots) == limits.flaws.knot_mm
    and stated(body, :rot) == limits.flaws.rot_percent
    and stated(body, :bend) == limits.flaws.bend_mm_per_m
}

// There's a row for each `length` line, in the same order, which is what settles a tie.
pub spec fn are_rows_of(rows: [Row], body: [Line]) -> Bool {
  [middle] = lines_with(body, :middle) else return false
  lengths = lines_with(body, :length)
  rows.size == lengths.size
    and every i, row in rows { is_row_of(row, lengths[i], columns_in(middle)) }
}

pub spec fn is_grade_of(grade: Grade, heading: Line, body: [Line]) -> Bool {
  grade.name == heading.rest
    and are_limits_of(grade.limits, body)
    and stated(body, :allowance) == grade.allowance_cm
    and are_rows_of(grade.rows, body)
}

// The mill has the name and the grades that the list gives, in the same order.
pub spec fn is_mill_of(name: [u8], grades: [Grade], lines: [Line]) -> Bool {
  lines.size > 0
    and name == lines[0].rest
    and grades.size == headings_in(lines).size
    and every n, grade in grades { is_grade_of(grade, headings_in(lines)[n], body_in(lines, n)) }
}

// The line that `bad` names isn't UTF-8, or doesn't begin with a keyword.
pub spec fn is_unreadable(raws: [List<u8>], bad: BadPriceList) -> Bool {
  raw = raws.get(bad.line - 1) else return false
  match bad.mistake {
    :not_utf8 => not is_utf8(raw)
    :unknown_keyword => keyword_in(raw) is some(word)
      and every keyword: Keyword { word != keyword.name }
    else => false
  }
}

// `number` was read from this line, and either isn't a number or is too large.
pub spec fn is_bad_number(number: Int?, line: Line, mistake: Mistake) -> Bool {
  value = number else return mistake == :malformed(line.keyword)
  value > largest_of(line.keyword) and mistake == :out_of_range(line.keyword)
}

pub spec fn is_below(a: Int?, b: Int?) -> Bool { a is some(x) and b is some(y) and x < y }

pub spec fn is_at_most(a: Int?, b: Int?) -> Bool { a is some(x) and b is some(y) and x <= y }

// No column ends before it begins, or begins before an earlier one is over.
pub spec fn are_in_order(columns: [Ends]) -> Bool {
  every i, column in columns {
    not is_below(column.thickest_cm, column.thinnest_cm)
      and every j in 0..i { not is_at_most(column.thinnest_cm, columns[j].thickest_cm) }
  }
}

// The line has this mistake, whatever the other lines say.
pub spec fn has_own_mistake(line: Line, mistake: Mistake) -> Bool {
  match line.keyword {
    :mill | :grade => mistake == :malformed(line.keyword) and line.rest.size == 0
    :thinnest | :thickest | :knots | :rot | :bend | :allowance =>
      is_bad_number(amount_in(line), line, mistake)
    :middle => (mistake == :malformed(:middle) and columns_in(line).size == 0)
      or (mistake == :columns_out_of_order and not are_in_order(columns_in(line)))
      or any column in columns_in(line) { is_bad_column(column, line, mistake) }
    :length => is_bad_number(length_in(line), line, mistake)
      or (mistake == :out_of_range(:length) and length_in(line) == 0)
      or (mistake == :bad_price
        and any cell in cells_in(line) { cell != "-" and not is_price(cell) })
  }
}

pub spec fn is_bad_column(column: Ends, line: Line, mistake: Mistake) -> Bool {
  is_bad_number(column.thinnest_cm, line, mistake)
    or is_bad_number(column.thickest_cm, line, mistake)
}

pub spec fn is_own_mistake(bad: BadPriceList, line: Line) -> Bool {
  bad.line == line.number and has_own_mistake(line, bad.mistake)
}

pub spec fn is_well_written(line: Line) -> Bool {
  every mistake: Mistake { not has_own_mistake(line, mistake) }
}

// The line is a second one with its keyword, or for a `length` line, a second one with its length.
pub spec fn is_repeat(body: [Line], keyword: Keyword, number: Int) -> Bool {
  lines = lines_with(body, keyword)
  any i, line in lines {
    line.number == number and any j in 0..i {
      keyword != :length or (length_in(line) is some(cm) and length_in(lines[j]) == cm)
    }
  }
}

// The heading with this line number has the same name as an earlier one.
pub spec fn repeats_name(headings: [Line], number: Int) -> Bool {
  any i, heading in headings {
    heading.number == number and any j in 0..i { headings[j].rest == heading.rest }
  }
}

pub spec fn have_own_names(headings: [Line]) -> Bool {
  every i, heading in headings {
    every j in 0..i { headings[j].rest != heading.rest }
  }
}

// One of the grade's lines has this mistake. A line that's missing is reported at the heading.
pub spec fn grade_has_mistake(heading: Line, body: [Line], bad: BadPriceList) -> Bool {
  match bad.mistake {
    :missing(:mill) | :missing(:grade) | :not_utf8 | :unknown_keyword | :cut_short => false
    :missing(keyword) => bad.line == heading.number and lines_with(body, keyword).size == 0
    :repeated(keyword) => is_repeat(body, keyword, bad.line)
    :limits_crossed => any line in lines_with(body, :thickest) {
      bad.line == line.number and is_below(amount_in(line), stated(body, :thinnest))
    }
    :wrong_price_count => lines_with(body, :middle) is [middle]
      and any line in lines_with(body, :length) {
        bad.line == line.number and cells_in(line).size != columns_in(middle).size
      }
    :malformed(_) | :out_of_range(_) | :columns_out_of_order | :bad_price => is_own_mistake(
      bad, heading,
    ) or any line in body { is_own_mistake(bad, line) }
  }
}

// The line that `bad` names has that mistake. The lines are valid if this holds for no `bad`.
pub spec fn has_mistake(lines: [Line], bad: BadPriceList) -> Bool {
  title = lines.first() else return bad.line == 1 and bad.mistake == :missing(:mill)
  if title.keyword != :mill {
    return bad.line == title.number and bad.mistake == :missing(:mill)
  }

  match bad.mistake {
    :malformed(:mill) => is_own_mistake(bad, title)
    :repeated(:mill) => any line in lines[1..] { bad.line == line.number and line.keyword == :mill }
    :repeated(:grade) => repeats_name(headings_in(lines), bad.line)
    :missing(:grade) => {
      second = lines.get(1) else return bad.line == title.number
      bad.line == second.number and second.keyword != :grade
    }
    else => any n, heading in headings_in(lines) {
      grade_has_mistake(heading, body_in(lines, n), bad)
    }
  }
}

pub spec fn is_valid(lines: [Line]) -> Bool {
  every bad: BadPriceList { not has_mistake(lines, bad) }
}
