// Makes up mills for the model, and writes their price lists in each way that README.md allows.

import random { Rng }

pub data Mill { name: Text, grades: List<Grade> }

// A limit of none is written as `any`.
pub data Grade {
  name: Text,
  thinnest_cm: Int,
  thickest_cm: Int?,
  knots: Int?,
  rot: Int?,
  bend: Int?,
  allowance_cm: Int,
  columns: List<Column>,
  rows: List<Row>,
}

pub data Column { from_cm: Int, to_cm: Int? }

// It has an item for each column, which is none if the mill doesn't buy those logs.
pub data Row { length_cm: Int, cents: List<Int?> }

// The numbers come from small ranges, so that they often tie with a limit or with each other.
// Likewise, two lists often have the same name for a mill or a grade, or nearly the same.
pub fn draw_mill(edit rng: Rng) -> Mill {
  var grade_names: List<Text> = ["Güte B", "Güte b", "Güte B kurz"]
  rng.shuffle(edit grade_names)

  Mill {
    name: one_of(edit rng, ["Säge", "Säge", "säge", "Säge Kiefer"]),
    grades: grade_names[..1 + rng.below(3)].map(name => draw_grade(edit rng, name)),
  }
}

fn draw_grade(edit rng: Rng, name: Str) -> Grade {
  thinnest_cm = 96 + rng.below(6)
  columns = draw_columns(edit rng)
  var lengths_cm: List<Int> = [1, 2, 3, 4, 5, 6, 7]
  rng.shuffle(edit lengths_cm)

  Grade {
    name,
    thinnest_cm,
    thickest_cm: draw_limit(edit rng, if rng.below(8) == 0 { thinnest_cm } else { 103 }, 6),
    knots: draw_limit(edit rng, if rng.below(3) == 0 { 39 } else { 0 }, 3),
    rot: draw_limit(edit rng, 0, 3),
    bend: draw_limit(edit rng, 0, 3),
    allowance_cm: rng.below(2),
    columns,
    rows: lengths_cm[..1 + rng.below(4)].map(length_cm => Row {
      length_cm,
      cents: List.filled_by(columns.size, _ => draw_cents(edit rng)),
    }),
  }
}

fn draw_limit(edit rng: Rng, least: Int, choices: Int) -> Int? {
  if rng.below(6) == 0 { none } else { least + rng.below(choices) }
}

// A column may hold one diameter, and there may be a gap after it.
fn draw_columns(edit rng: Rng) -> List<Column> {
  var columns = List<Column>(), from_cm = if rng.below(2) == 0 { 0 } else { 97 + rng.below(3) }
  for _ in 0..1 + rng.below(4) {
    to_cm = max(from_cm, 99) + rng.below(5)
    columns.push(Column { from_cm, to_cm })
    from_cm = to_cm + 1 + Int(rng.below(4) == 0)
  }

  if rng.below(3) > 0 { columns[columns.size - 1].to_cm = none }
  columns
}

// At one cent for a cubic meter, these logs are all worth nothing.
fn draw_cents(edit rng: Rng) -> Int? {
  match rng.below(10) {
    0 | 1 => none
    2 => 1
    3 => 1 + rng.below(15_000)
    4 => 10 * (1 + rng.below(1_500))
    else => 3_500 * (1 + rng.below(4))
  }
}

pub fn Mill.price_list(self, edit rng: Rng) -> Text {
  var lines: List<Text> = ["mill {@name}"]
  for grade in @grades { lines.append(grade.lines(edit rng)) }

  // A gap may indent the next line, but nothing may follow the last line end.
  lines.map(line => line + gap(edit rng)).join("").trim_suffix("\t")
}

// Ends a line, and may add a blank line or a comment.
fn gap(edit rng: Rng) -> Text {
  ends: List<Text> = ["\n", "\r\n", "\r"]
  (first, second) = (one_of(edit rng, ends), one_of(edit rng, ends))
  one_of(edit rng, [first, first, " {first}{second}\t", "{first}# rot 0 %{second}"])
}

// The lines come in any order, except that the rows keep theirs.
fn Grade.lines(self, edit rng: Rng) -> List<Text> {
  var lines = @rows.map(row => {
    cells = row.cents.map(cents => cell(edit rng, cents))
    "length {amount(edit rng, row.length_cm, "cm")} {cells.join(" \t")}"
  })

  others: List<Text> = [
    "thinnest {amount(edit rng, @thinnest_cm, "cm")}",
    "thickest {amount(edit rng, @thickest_cm, "cm")}",
    "knots {amount(edit rng, @knots, "mm")}",
    "rot {amount(edit rng, @rot, "%")}",
    "bend {amount(edit rng, @bend, "mm/m")}",
    "allowance {amount(edit rng, @allowance_cm, "cm")}",
    "middle {@columns.map(heading).join("  ")}",
  ]

  for line in others { lines.insert(rng.below(lines.size + 1), line) }
  lines.insert(0, "grade {@name}")
  lines
}

fn amount(edit rng: Rng, number: Int?, unit: Str) -> Text {
  if number is some(n) { "{n}{one_of(edit rng, ["", " ", "\t "])}{unit}" } else { "any" }
}

fn heading(column: Column) -> Text {
  if column.to_cm is some(to_cm) { "{column.from_cm}-{to_cm}" } else { "{column.from_cm}+" }
}

fn cell(edit rng: Rng, price: Int?) -> Text {
  cents = price else return "-"
  (euros, mark) = (cents / 100, one_of(edit rng, [".", ","]))
  var spellings: List<Text> = ["{euros}{mark}{(cents % 100).zero_pad(2)}"]
  if cents % 10 == 0 { spellings.push("{euros}{mark}{cents % 100 / 10}") }
  if cents % 100 == 0 { spellings.push("{euros}") }
  one_of(edit rng, spellings)
}

fn one_of(edit rng: Rng, texts: [Text]) -> Text { texts[rng.below(texts.size)] }
