// Says how a list's lines are gathered into sections, one line at a time.

part of price_list

// These are the sections of a list with just these lines.
spec fn are_sections_of(sections: [Section], lines: [Line]) -> Bool {
  sections.size == headings_in(lines).size and every n, section in sections {
    section.heading == headings_in(lines)[n] and section.lines == body_in(lines, n)
  }
}

// Only a section's heading is a `grade` line, and none of its lines is a `mill` line.
spec fn Section.is_one_grade(self) -> Bool {
  @heading.keyword == :grade and every line in @lines { line.keyword is not :mill | :grade }
}

// One more line either begins a new grade, or goes at the end of the last one.
proof fn one_more_line(lines: [Line], next: Line) {
  spec count = headings_in(lines).size
  spec longer = lines + [next]
  claim headings_in(longer) == headings_in(lines) + if next.keyword == :grade { [next] } else { [] }
  claim if next.keyword == :grade { body_in(longer, count) == [] }
  claim every n in 0..count {
    body_in(longer, n)
      == if next.keyword != :grade and n == count - 1 {
        body_in(lines, n) + [next]
      } else {
        body_in(lines, n)
      }
  }

  prove split_at_headings(lines).size == count + 1
  split_with_one_more(lines, next)
}

proof fn split_with_one_more(lines: [Line], next: Line) {
  spec parts = split_at_headings(lines)
  spec last = parts.size - 1
  claim split_at_headings(lines + [next])
    == if next.keyword == :grade { parts + [[]] } else { parts[..last] + [parts[last] + [next]] }

  decreases lines.size

  if lines.find_where(line => line.keyword == :grade) is some(at) {
    prove (lines + [next]).find_where(line => line.keyword == :grade) == at
    split_with_one_more(lines[at + 1..], next)
  }
}

// Once the `mill` line and the headings are right, any mistake is one grade's.
proof fn mistakes_are_in_sections(sections: [Section], lines: [Line]) {
  require are_sections_of(sections, lines), every section in sections { section.is_one_grade() }
  require lines.size >= 2,
    lines[0].keyword == :mill,
    lines[0].rest.size > 0,
    lines[1].keyword == :grade
  require every i in 1..lines.size { lines[i].keyword != :mill }
  require have_own_names(headings_in(lines))
  claim every bad: BadPriceList {
    has_mistake(lines, bad) == any section in sections { section.has_mistake(bad) }
  }
}
