// Compiles the text of one mill's price list into its grades. README.md describes the format.

part proofs/price_list

import ./grade { Grade, Limits, Price, Row }
import ./list_lines { BadPriceList, Keyword, Line, check_last_line_end, read_lines }
import ./list_rules {
  Ends, amount_in, are_limits_of, are_rows_of, body_in, cells_in, cents_in, columns_in, ends_in,
  ends_with_line_end, grade_has_mistake, has_mistake, has_own_mistake, have_own_names, headings_in,
  is_bad_column, is_bad_number, is_cut_short, is_grade_of, is_mill_of, is_price, is_price_of,
  is_row_of, is_upper_limit, is_valid, is_well_written, largest_of, lines_with, number_in,
  repeats_name, split_at_headings, unit_of,
}
import ./profile { Flaws }
import ./rules { are_disjoint, are_unambiguous }
import ./trunk { DefectKind }
import ./units { DiameterCm, LengthCm, PriceCents, max_diameter_cm, max_length_cm }

pub data PriceList { mill_name: Text, grades: List<Grade> }

// Its grades are marked as belonging to the mill with this number.
pub fn compile(text: [u8], mill: Size) -> PriceList fails BadPriceList {
  claim terminates
  claim if read_lines(text) fails bad { fails bad }
  claim if read_lines(text) returns lines {
    if succeeds {
      is_valid(lines) and is_mill_of(result.mill_name, result.grades, lines)
    }
  }

  claim if read_lines(text) returns lines {
    if fails bad {
      if is_valid(lines) { is_cut_short(text, bad) } else { has_mistake(lines, bad) }
    }
  }

  claim if succeeds { ends_with_line_end(text) }

  claim if succeeds {
    every grade in result.grades { grade.mill == mill and are_unambiguous(grade.rows) }
  }

  claim if succeeds {
    every i, grade in result.grades {
      every j in 0..i { result.grades[j].name != grade.name }
    }
  }

  lines = read_lines(text)
  title = lines.first() else fail BadPriceList { line: 1, mistake: :missing(:mill) }
  if title.keyword != :mill { fail title.failure(:missing(:mill)) }
  mill_name = read_name(title)

  var sections = List<Section>()
  for at, line in lines[1..] {
    // Each line so far is in the section of the last heading above it.
    invariant are_sections_of(sections, lines[..at + 1])
    invariant if at == 0 {
      sections.size == 0
    } else {
      sections.size > 0 and lines[1].keyword == :grade
    }

    proof one_more_line(lines[..at + 1], line)
    if line.keyword == :mill { fail line.failure(:repeated(:mill)) }
    if line.keyword == :grade {
      sections.push(Section { heading: line, lines: [] })
    } else {
      if sections.is_empty() { fail line.failure(:missing(:grade)) }
      sections[sections.size - 1].lines.push(line)
    }
  }

  if sections.is_empty() { fail title.failure(:missing(:grade)) }
  check_names_differ(lines.filter(line => line.keyword == :grade))
  proof mistakes_are_in_sections(sections, lines)
  grades = sections.map(section => read_grade(section, mill))

  // This comes last, so that it never hides another mistake.
  prove is_valid(lines)
  check_last_line_end(text)
  PriceList { mill_name, grades }
}

// With two grades of one name, a log would get the higher price and the looser limits.
fn check_names_differ(headings: [Line]) fails BadPriceList {
  claim if succeeds { have_own_names(headings) }
  claim if fails bad {
    bad.mistake == :repeated(:grade) and repeats_name(headings, bad.line)
  }

  var names = Set<Text>()
  for i, heading in headings {
    invariant every name: Text {
      names.has(name) == any j in 0..i { headings[j].rest == name }
    }

    if names.has(heading.rest) { fail heading.failure(:repeated(:grade)) }
    names.add(heading.rest)
  }
}

// A `grade` line, and the lines from there to the next one.
type Section { heading: Line, lines: List<Line> }

spec fn Section.has_mistake(self, bad: BadPriceList) -> Bool {
  grade_has_mistake(@heading, @lines, bad)
}

// The section has one line with this keyword, and it's well written.
spec fn Section.has_good(self, keyword: Keyword) -> Bool {
  lines_with(@lines, keyword) is [line] and is_well_written(line)
}

// No line has a default, so that a limit that was forgotten doesn't let any wood through.
fn Section.only(self, keyword: Keyword) -> Line fails BadPriceList {
  proved require keyword is not :mill | :grade | :length
  claim if succeeds {
    lines_with(@lines, keyword) == [result] and result.keyword == keyword and @lines.has(result)
  }

  claim if fails bad { @has_mistake(bad) }

  match @lines.filter(line => line.keyword == keyword) {
    [] => fail @heading.failure(:missing(keyword))
    [line] => line
    [_, second, ..] => fail second.failure(:repeated(keyword))
  }
}

fn read_grade(section: Section, mill: Size) -> Grade fails BadPriceList {
  proved require section.is_one_grade()
  claim if succeeds {
    result.mill == mill
      and is_grade_of(result, section.heading, section.lines)
      and are_unambiguous(result.rows)
  }

  claim if succeeds {
    every bad: BadPriceList { not section.has_mistake(bad) }
  }

  claim if fails bad { section.has_mistake(bad) }

  Grade {
    mill,
    name: read_name(section.heading),
    limits: read_limits(section),
    allowance_cm: read_amount(section.only(:allowance), "cm", max_length_cm),
    rows: read_rows(section),
  }
}

fn read_name(line: Line) -> Text fails BadPriceList {
  if line.rest.is_empty() { fail line.failure(:malformed(line.keyword)) }
  line.rest
}

fn read_limits(section: Section) -> Limits fails BadPriceList {
  claim if succeeds {
    are_limits_of(result, section.lines) and result.thinnest_mm <= result.thickest_mm
  }

  claim if succeeds {
    every keyword in [Keyword.thinnest, :thickest, :knots, :rot, :bend] {
      section.has_good(keyword)
    }
  }

  claim if fails bad { section.has_mistake(bad) }

  thinnest_cm = read_amount(section.only(:thinnest), "cm", max_diameter_cm)
  thickest_cm = read_upper_limit(section.only(:thickest), "cm", max_diameter_cm)
  if thickest_cm < thinnest_cm { fail section.only(:thickest).failure(:limits_crossed) }

  Limits {
    thinnest_mm: 10 * thinnest_cm,
    thickest_mm: 10 * thickest_cm,
    flaws: Flaws {
      knot_mm: read_upper_limit(section.only(:knots), "mm", DefectKind.knot.max_size),
      rot_percent: read_upper_limit(section.only(:rot), "%", DefectKind.rot.max_size),
      bend_mm_per_m: read_upper_limit(section.only(:bend), "mm/m", DefectKind.bend.max_size),
    },
  }
}

fn read_upper_limit(line: Line, unit: Str, largest: Int) -> Int fails BadPriceList {
  proved require unit == unit_of(line.keyword) and largest == largest_of(line.keyword)
  proved require is_upper_limit(line.keyword)
  claim if succeeds { amount_in(line) == result and result <= largest }
  claim if fails bad {
    bad.line == line.number and is_bad_number(amount_in(line), line, bad.mistake)
  }

  if line.rest == "any" { largest } else { read_amount(line, unit, largest) }
}

// The unit has to be written, since a list mixes centimeters with millimeters.
fn read_amount(line: Line, unit: Str, largest: Int) -> Int fails BadPriceList {
  proved require unit == unit_of(line.keyword) and largest == largest_of(line.keyword)
  proved require not (is_upper_limit(line.keyword) and line.rest == "any")
  claim if succeeds { amount_in(line) == result and result <= largest }
  claim if fails bad {
    bad.line == line.number and is_bad_number(amount_in(line), line, bad.mistake)
  }

  digits = line.rest.strip_suffix(unit) else fail line.failure(:malformed(line.keyword))
  read_number(line, digits, largest)
}

fn read_number(line: Line, digits: Str, largest: Int) -> Int fails BadPriceList {
  proved require largest == largest_of(line.keyword)
  claim if succeeds { number_in(digits) == result and result <= largest }
  claim if fails bad {
    bad.line == line.number and is_bad_number(number_in(digits), line, bad.mistake)
  }

  number = digits.trim().bytes.parse_size_clamped() else fail line.failure(:malformed(line.keyword))
  if number > largest { fail line.failure(:out_of_range(line.keyword)) }
  number
}

fn read_rows(section: Section) -> List<Row> fails BadPriceList {
  claim if succeeds {
    are_rows_of(result, section.lines) and result.size > 0 and are_unambiguous(result)
  }

  claim if succeeds {
    section.has_good(:middle)
      and every line in lines_with(section.lines, :length) { is_well_written(line) }
  }

  claim if fails bad { section.has_mistake(bad) }

  columns = read_columns(section.only(:middle))
  var rows = List<Row>()
  spec lengths = lines_with(section.lines, :length)
  for line in section.lines {
    // There's a row for each `length` line so far, in the same order.
    invariant every i, row in rows {
      i < lengths.size
        and is_row_of(row, lengths[i], ends_of(columns))
        and is_well_written(lengths[i])
    }

    if line.keyword != :length { continue }
    prove rows.size < lengths.size and lengths[rows.size] == line
    row = read_row(line, columns)
    if rows.any(earlier => earlier.length_cm == row.length_cm) {
      fail line.failure(:repeated(:length))
    }

    rows.push(row)
  }

  if rows.is_empty() { fail section.heading.failure(:missing(:length)) }
  rows
}

type Column { thinnest_cm: DiameterCm, thickest_cm: DiameterCm }

spec fn ends_of(columns: [Column]) -> [Ends] { columns.map(column => column.ends()) }

spec fn Column.ends(self) -> Ends {
  Ends { thinnest_cm: @thinnest_cm, thickest_cm: @thickest_cm }
}

spec fn are_rising(columns: [Column]) -> Bool {
  every i, column in columns {
    column.thinnest_cm <= column.thickest_cm
      and every j in 0..i { columns[j].thickest_cm < column.thinnest_cm }
  }
}

fn read_columns(line: Line) -> List<Column> fails BadPriceList {
  proved require line.keyword == :middle
  claim if succeeds {
    ends_of(result) == columns_in(line) and are_rising(result) and is_well_written(line)
  }

  claim if fails bad {
    bad.line == line.number and has_own_mistake(line, bad.mistake)
  }

  var columns = List<Column>()
  for word in line.rest.words() {
    invariant _rest.remaining() == line.rest.word_list()[columns.size..]
    invariant every i, column in columns { column.ends() == columns_in(line)[i] }

    column = read_column(line, word)
    overlaps = columns.last() is some(before) and column.thinnest_cm <= before.thickest_cm
    if overlaps or column.thickest_cm < column.thinnest_cm {
      fail line.failure(:columns_out_of_order)
    }

    columns.push(column)
  }

  if columns.is_empty() { fail line.failure(:malformed(:middle)) }
  columns
}

// Reads "20-24" or "30+".
fn read_column(line: Line, word: Str) -> Column fails BadPriceList {
  proved require line.keyword == :middle
  claim if succeeds { result.ends() == ends_in(word) }
  claim if fails bad {
    bad.line == line.number and is_bad_column(ends_in(word), line, bad.mistake)
  }

  if word.strip_suffix("+") is some(digits) {
    return Column {
      thinnest_cm: read_number(line, digits, max_diameter_cm),
      thickest_cm: max_diameter_cm,
    }
  }

  (thinnest, some(thickest)) = word.cut('-') else fail line.failure(:malformed(:middle))
  Column {
    thinnest_cm: read_number(line, thinnest, max_diameter_cm),
    thickest_cm: read_number(line, thickest, max_diameter_cm),
  }
}

fn read_row(line: Line, columns: [Column]) -> Row fails BadPriceList {
  proved require line.keyword == :length and are_rising(columns)
  claim if succeeds {
    is_row_of(result, line, ends_of(columns))
      and are_disjoint(result.prices)
      and is_well_written(line)
  }

  claim if fails bad {
    bad.line == line.number
      and (has_own_mistake(line, bad.mistake)
        or (bad.mistake == :wrong_price_count and cells_in(line).size != columns.size))
  }

  (digits, some(rest)) = line.rest.cut_text("cm") else fail line.failure(:malformed(:length))
  length_cm: LengthCm = read_number(line, digits, max_length_cm)
  if length_cm == 0 { fail line.failure(:out_of_range(:length)) }

  cells = rest.words().list()
  if cells.size != columns.size { fail line.failure(:wrong_price_count) }

  var prices = List<Price>()
  for i, column in columns {
    invariant are_disjoint(prices)
      and every price in prices { i > 0 and price.thickest_cm <= columns[i - 1].thickest_cm }
    invariant every price: Price {
      prices.has(price) == any j in 0..i { is_price_of(price, columns[j].ends(), cells[j]) }
    }

    if cells[i] == "-" { continue }
    cents = parse_price(cells[i]) else fail line.failure(:bad_price)
    prices.push(Price { thinnest_cm: column.thinnest_cm, thickest_cm: column.thickest_cm, cents })
  }

  Row { length_cm, prices }
}

// It takes at most two decimals, so that "1.200" for a veneer log isn't read as 1.20 euros.
fn parse_price(cell: Str) -> PriceCents? {
  claim (result is not none) == is_price(cell)
  claim if result is some(cents) { cents_in(cell) == cents }

  (euros, decimals) = cell.cut(if cell.has(',') { ',' } else { '.' })
  digits = decimals else "00"
  if not 1 <= digits.size <= 2 or euros.is_empty() { return none }

  cents = try "{euros}{digits.pad_end(2, '0')}".bytes.parse_digits(10)
  if cents == 0 { none } else { PriceCents.of(cents) }
}
