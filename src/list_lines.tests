test "blank lines and comments are left out, and still counted" {
  expect read_lines("# From January\n\nmill  Säge #2 \n\tknots\t40 mm\ngrade") == [
    Line { number: 3, keyword: :mill, rest: "Säge #2" },
    Line { number: 4, keyword: :knots, rest: "40 mm" },
    Line { number: 5, keyword: :grade, rest: "" },
  ]
}

test "a list that was saved on Windows reads the same" {
  expect read_lines("\u{feff}mill Huber\r\n\r\nrot 0 %\r\n") == read_lines("mill Huber\n\nrot 0 %")
}

test "a misspelled keyword is refused" {
  expect read_lines("mill Huber\nknot 40 mm") fails BadPriceList {
    line: 2,
    mistake: :unknown_keyword,
  }
}

test "a list in Latin-1 is refused at its first umlaut" {
  latin1 = concat(["# 2027\nmill S", [0xe4], "ge"])
  expect read_lines(latin1) fails BadPriceList { line: 2, mistake: :not_utf8 }
}

test "a message has the line and an example" {
  bad = BadPriceList { line: 7, mistake: :malformed(:knots) }
  expect "{bad}" == "line 7: write this like `knots 40 mm`"
}
