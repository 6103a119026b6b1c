// Splits a price list into lines that each begin with a keyword, and says what can be wrong with
// one.

import ./list_rules {
  all_lines, are_lines_of, between_line_ends, ends_with_line_end, is_cut_short, is_line_of,
  is_unreadable, keyword_in,
}

pub table Keyword | example: Str {
  mill            | "mill Sägewerk Huber"
  grade           | "grade Fichte B"
  thinnest        | "thinnest 14 cm"
  thickest        | "thickest 60 cm"
  knots           | "knots 40 mm"
  rot             | "rot 10 %"
  bend            | "bend 15 mm/m"
  allowance       | "allowance 10 cm"
  middle          | "middle 15-19 20-29 30+"
  length          | "length 400 cm 78.50 92.00 -"
}

pub type Mistake =
  | not_utf8
  | unknown_keyword
  | missing(Keyword)
  | repeated(Keyword)
  | malformed(Keyword)
  | out_of_range(Keyword)
  | limits_crossed
  | columns_out_of_order
  | wrong_price_count
  | bad_price
  | cut_short

// The first line is number 1.
pub data BadPriceList { line: Int, mistake: Mistake }

BadPriceList is Shown {
  fn text(self) -> Text {
    advice: Text = match @mistake {
      :not_utf8 => "the text must be saved as UTF-8"
      :unknown_keyword => "a line must begin with one of {Keyword.all.map(k => k.name).join(", ")}"
      :missing(keyword) => "a line such as `{keyword.example}` is missing"
      :repeated(keyword) => "this repeats an earlier `{keyword.name}` line"
      :malformed(keyword) => "write this like `{keyword.example}`"
      :out_of_range(keyword) => "this `{keyword.name}` line has an impossible number"
      :limits_crossed => "`thickest` is less than `thinnest`"
      :columns_out_of_order => "the columns must go from thin to thick, without overlapping"
      :wrong_price_count => "there must be one price or `-` for each column of `middle`"
      :bad_price => "a price must be from 0.01 to 1000000 euros, written like 92 or 92.50 or 92,50"
      :cut_short => "the list may be cut short, and needs a line end after its last line"
    }

    "line {@line}: {advice}"
  }
}

pub data Line { number: Int, keyword: Keyword, rest: Text }

pub fn Line.failure(self, mistake: Mistake) -> BadPriceList {
  BadPriceList { line: @number, mistake }
}

// Leaves out blank lines and comments. It takes bytes, so that a list in an older encoding gets a
// message with a line number.
pub fn read_lines(bytes: [u8]) -> List<Line> fails BadPriceList {
  claim if succeeds { are_lines_of(result, all_lines(bytes)) }
  claim if succeeds {
    every bad: BadPriceList { not is_unreadable(all_lines(bytes), bad) }
  }

  claim if fails bad { is_unreadable(all_lines(bytes), bad) }

  spec raws = all_lines(bytes)
  var lines = List<Line>()
  for index, raw in split_lines(bytes.strip_prefix("\u{feff}") else bytes) {
    invariant index <= raws.size and are_lines_of(lines, raws[..index])
    invariant every i in 0..index { is_utf8(raws[i]) }

    prove raws[index] == raw.trim()
    number = index + 1
    text = raw.trim().utf8() else fail BadPriceList { line: number, mistake: :not_utf8 }
    word = text.words().first() else continue
    if word.starts_with("#") { continue }

    keyword = Keyword.from_name(word)
      else fail BadPriceList { line: number, mistake: :unknown_keyword }
    prove keyword_in(raws[index]) == word.bytes and word == keyword.name
    prove text.bytes.starts_with(word)
    lines.push(Line { number, keyword, rest: text.trim_prefix(word).trim() })
    prove is_line_of(lines[lines.size - 1], raws[index])
  }

  lines
}

const line_ends = ascii_set("\r\n")

// A last line that has no line end may have lost more than that, such as the end of a price.
pub fn check_last_line_end(bytes: [u8]) fails BadPriceList {
  claim succeeds == ends_with_line_end(bytes)
  claim if fails bad { is_cut_short(bytes, bad) }

  if bytes.last() is some(last) and line_ends.has(last) { return }
  fail BadPriceList { line: split_lines(bytes).size, mistake: :cut_short }
}

// The standard `lines` won't do, since it doesn't end a line at a CR alone.
fn split_lines(bytes: [u8]) -> List<[u8]> {
  claim result == between_line_ends(bytes)

  var lines = List<[u8]>(), rest = bytes
  while rest.find_in(line_ends) is some(end) {
    invariant lines + between_line_ends(rest) == between_line_ends(bytes)
    decreases rest.size

    lines.push(rest[..end])
    rest = rest[end..].strip_prefix("\r\n") else rest[end + 1..]
  }

  lines.push(rest)
  lines
}
