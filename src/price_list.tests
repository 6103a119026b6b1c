import random
import ./list_lines { Mistake }

const list = """
  mill Sägewerk Huber
  grade Fichte B
    thinnest 14 cm
    thickest 60 cm
    knots 40 mm
    rot 10%
    bend 15 mm/m
    allowance 10 cm
    middle        15-19  20-29  35+
    length 400 cm 78,50  92     101.25
    length 500 cm -      95.5   -

  """

// Returns the list with one of its lines replaced.
fn with_line(number: Int, text: Str) -> Text {
  var lines = list.lines().map(line => "{line}")
  lines[number - 1] = text
  lines.join("\n") + "\n"
}

fn failure_of(text: [u8]) -> BadPriceList? {
  _ = compile(text, 0) catch bad { return bad }
  none
}

test "a list compiles to its limits and prices" {
  compiled = compile(list, 3)
  expect compiled.mill_name == "Sägewerk Huber"
  expect compiled.grades == [
    Grade {
      mill: 3,
      name: "Fichte B",
      limits: Limits {
        thinnest_mm: 140,
        thickest_mm: 600,
        flaws: Flaws { knot_mm: 40, rot_percent: 10, bend_mm_per_m: 15 },
      },
      allowance_cm: 10,
      rows: [
        Row {
          length_cm: 400,
          prices: [
            Price { thinnest_cm: 15, thickest_cm: 19, cents: 7_850 },
            Price { thinnest_cm: 20, thickest_cm: 29, cents: 9_200 },
            Price { thinnest_cm: 35, thickest_cm: 2_000, cents: 10_125 },
          ],
        },
        Row { length_cm: 500, prices: [Price { thinnest_cm: 20, thickest_cm: 29, cents: 9_550 }] },
      ],
    },
  ]
}

test "each grade has its own lines, in any order, and `any` lifts a limit" {
  firewood = """
    grade Brennholz
    length 200 cm 40
    middle 0+
    allowance 0 cm
    bend any
    rot any
    knots any
    thickest any
    thinnest 7 cm

    """

  grades = compile("{list}{firewood}", 0).grades
  expect grades.map(grade => grade.rows.size) == [2, 1]
  expect grades[0] == compile(list, 0).grades[0]
  expect grades[1].limits == Limits {
    thinnest_mm: 70,
    thickest_mm: 20_000,
    flaws: Flaws { knot_mm: 20_000, rot_percent: 100, bend_mm_per_m: 1000 },
  }
}

test "the examples that messages give make a valid list" {
  expect failure_of(Keyword.all.map(keyword => "{keyword.example}\n").join("")) is none
}

test "a line that was left out is reported at its grade" {
  number = each(3..=9)
  keyword = Keyword.all[number - 1]
  expect failure_of(with_line(number, "")) == BadPriceList { line: 2, mistake: :missing(keyword) }
}

test "a list needs a mill, a grade and a length" {
  expect compile(each("", "grade B"), 0) fails BadPriceList { line: 1, mistake: :missing(:mill) }
  expect compile("mill Huber", 0) fails BadPriceList { line: 1, mistake: :missing(:grade) }
  without_lengths = list.lines()[..9].join("\n")
  expect compile(without_lengths, 0) fails BadPriceList { line: 2, mistake: :missing(:length) }
}

const mistakes: List<(Int, Text, Mistake)> = [
  (1, "mill", :malformed(:mill)),
  (2, "grade", :malformed(:grade)),
  (2, "rot 0 %", :missing(:grade)),
  (3, "thinnest any", :malformed(:thinnest)),
  (3, "thinnest 2001 cm", :out_of_range(:thinnest)),
  (4, "thickest 13 cm", :limits_crossed),
  (5, "knots 4 cm", :malformed(:knots)),
  (5, "knots 40", :malformed(:knots)),
  (5, "knots -1 mm", :malformed(:knots)),
  (6, "rot 101 %", :out_of_range(:rot)),
  (7, "bend 99999999999999999999 mm/m", :out_of_range(:bend)),
  (8, "allowance 2 %", :malformed(:allowance)),
  (9, "middle", :malformed(:middle)),
  (9, "middle 15 20 35", :malformed(:middle)),
  (9, "middle 15-20 20-29 35+", :columns_out_of_order),
  (9, "middle 19-15 20-29 35+", :columns_out_of_order),
  (9, "middle 15+ 20-29 35+", :columns_out_of_order),
  (9, "middle 15-19 20-29 25+", :columns_out_of_order),
  (9, "middle 15-19 30-39 20-29", :columns_out_of_order),
  (9, "middle 15-19 20-29 2001+", :out_of_range(:middle)),
  (10, "length 4 m 1 2 3", :malformed(:length)),
  (10, "length 0 cm 1 2 3", :out_of_range(:length)),
  (10, "length 20001 cm 1 2 3", :out_of_range(:length)),
  (10, "length 400 cm 1 2", :wrong_price_count),
  (10, "length 400 cm 1 2 3 4", :wrong_price_count),
  (10, "length 400 cm 1 2 free", :bad_price),
  (11, "length 400 cm 1 2 3", :repeated(:length)),
  (11, "knots 90 mm", :repeated(:knots)),
  (11, "mill Moser", :repeated(:mill)),
]

test "a mistake is reported at its line" {
  for (line, text, mistake) in mistakes {
    expect failure_of(with_line(line, text)) == BadPriceList { line, mistake }
  }
}

test "a length is refused the second time, whatever is listed in between" {
  again = "{list}length {each(400, 500)} cm 1 2 3\n"
  expect failure_of(again) == BadPriceList { line: 12, mistake: :repeated(:length) }
}

test "a grade's name is refused the second time, whatever is listed in between" {
  body = list.lines()[2..].join("\n")
  two_grades = "{list}grade Fichte C\n{body}\n"
  expect failure_of(two_grades) is none
  expect failure_of("{two_grades}grade {each("Fichte B", " Fichte C\r")}\n{body}\n")
    == BadPriceList { line: 22, mistake: :repeated(:grade) }
}

test "lengths keep the order in which they're listed" {
  rows = compile("{list}length 300 cm 1 2 3\n", 0).grades[0].rows
  expect rows.map(row => row.length_cm) == [400, 500, 300]
}

test "a column may hold just one diameter" {
  prices = compile(with_line(9, "middle 19-19 20-20 2000+"), 0).grades[0].rows[0].prices
  expect prices.map(price => price.thinnest_cm) == [19, 20, 2_000]
  expect prices.map(price => price.thickest_cm) == [19, 20, 2_000]
}

test "a grade may take just one diameter" {
  limits = compile(with_line(4, "thickest 14 cm"), 0).grades[0].limits
  expect limits.thinnest_mm == 140 and limits.thickest_mm == 140
}

test "a number may be as large as README.md says, and no larger" {
  (line, keyword, largest, rest) = each(
    (4, Keyword.thickest, 2_000, "cm"),
    (5, Keyword.knots, 20_000, "mm"),
    (6, Keyword.rot, 100, "%"),
    (7, Keyword.bend, 1_000, "mm/m"),
    (8, Keyword.allowance, 20_000, "cm"),
    (10, Keyword.length, 20_000, "cm 1 2 3"),
  )

  expect failure_of(with_line(line, "{keyword.name} {largest} {rest}")) is none
  expect failure_of(with_line(line, "{keyword.name} {largest + 1} {rest}"))
    == BadPriceList { line, mistake: :out_of_range(keyword) }
}

test parse_price {
  "0.01"       => some(1)
  "7,5"        => some(750)
  "1000000"    => some(100_000_000)
  "1000000.01" => none
  "0"          => none
  "1.200"      => none
  "1.200,00"   => none
  "1,200.00"   => none
  "92."        => none
  ".50"        => none
  "-5"         => none
  "5.-1"       => none
}

test "a damaged list is compiled or refused at one of its lines" (edits: List<(u8, u8)>) {
  var text = copy list.bytes
  for (at, byte) in edits { text[Int(at) % text.size] = byte }
  line_count = text.replace("\r\n", "\n").count(c => c is '\r' | '\n') + 1
  if failure_of(text) is some(bad) { expect 1 <= bad.line <= line_count }
}

test "any mix of line ends gives the same grades, or the same refusal" (seed: u64) {
  var rng = random.new(seed), lines = list.lines().map(line => "{line}")
  for _ in 0..rng.below(3) {
    (number, text, _) = mistakes[rng.below(mistakes.size)]
    lines[number - 1] = text
  }

  for _ in 0..rng.below(6) {
    lines.insert(rng.below(lines.size + 1), if rng.below(2) == 0 { "" } else { "# rot 0 %" })
  }

  var mixed = ""
  for line in lines {
    // An LF right after a CR wouldn't end a line of its own.
    mixed.add(line)
    mixed.add(["\r", "\r\n", "\n"][rng.below(if mixed.ends_with("\r") { 2 } else { 3 })])
  }

  plain = lines.join("\n") + "\n"
  expect failure_of(mixed) == failure_of(plain)
  if failure_of(plain) is none { expect compile(mixed, 0) == compile(plain, 0) }
}
