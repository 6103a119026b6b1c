test "blank lines and comments are left out, and still counted" {
  expect read_lines("# From January\n\nmill  Säge #2 \n\tknots\t40 mm\ngrade") == [
    Line { number: 3, keyword: :mill, rest: "Säge #2" },
    Line { number: 4, keyword: :knots, rest: "40 mm" },
    Line { number: 5, keyword: :grade, rest: "" },
  ]
}

test "a list that was saved on Windows reads the same" {
  expect read_lines("\u{feff}mill Huber\r\n\r\nrot 0 %\r\n") == read_lines("mill Huber\n\nrot 0 %")
}

test "CR LF is one line end, and any other two are two" {
  (ends, number) = each(("\r\n", 2), ("\n\r", 3), ("\r\r", 3), ("\r\r\n", 3), ("\r\n\n", 3))
  expect read_lines("# 2027{ends}mill Huber\r") == [Line { number, keyword: :mill, rest: "Huber" }]
}

test "a misspelled keyword is refused" {
  expect read_lines("mill Huber\nknot 40 mm") fails BadPriceList {
    line: 2,
    mistake: :unknown_keyword,
  }
}

test "a list in Latin-1 is refused at its first umlaut" {
  latin1 = concat(["# 2027\nmill S", [0xe4], "ge"])
  expect read_lines(latin1) fails BadPriceList { line: 2, mistake: :not_utf8 }
}

test "a message has the line and an example" {
  bad = BadPriceList { line: 7, mistake: :malformed(:knots) }
  expect "{bad}" == "line 7: write this like `knots 40 mm`"
}

fn advice(mistake: Mistake) -> Text {
  bad = BadPriceList { line: 3, mistake }
  "{bad}".strip_prefix("line 3: ") else panic("a message begins with its line")
}

test advice {
  :not_utf8                => "the text must be saved as UTF-8"
  :missing(:rot)           => "a line such as `rot 10 %` is missing"
  :repeated(:length)       => "this repeats an earlier `length` line"
  :malformed(:bend)        => "write this like `bend 15 mm/m`"
  :out_of_range(:thinnest) => "this `thinnest` line has an impossible number"
  :limits_crossed          => "`thickest` is less than `thinnest`"
  :columns_out_of_order    => "the columns must go from thin to thick, without overlapping"
  :wrong_price_count       => "there must be one price or `-` for each column of `middle`"
  :bad_price               => "a price must be from 0.01 to 1000000 euros, written like 92 or 92.50 or 92,50"
  :cut_short               => "the list may be cut short, and needs a line end after its last line"
}

test "a misspelled keyword is answered with all the right ones" {
  expect advice(:unknown_keyword)
    == "a line must begin with one of "
      + "mill, grade, thinnest, thickest, knots, rot, bend, allowance, middle, length"
}
