// Splits a file into lines and sections, and finds the lines of a section.
part of timetable

type Line { number: Int, keyword: Text, value: Text }

// A heading, such as `route Ferry` or `connect Bus -> Ferry`, and the lines below it.
type Section { heading: Line, lines: List<Line> = [] }

fn Line.mistake(self, message: Str) -> Mistake { Mistake { line: @number, message } }

// Returns each line that isn't blank or a comment.
fn lines_of(input: [u8]) -> List<Line> {
  claim if succeeds {
    every index, bytes in file_lines(input) {
      says_nothing(bytes) or any line in result { line.number == index + 1 }
    }
  }

  without_mark = input.strip_prefix("\u{feff}") else input
  var found = List<Line>()
  for index, bytes in without_mark.split('\n').list() {
    invariant every done in 0..index {
      says_nothing(file_lines(input)[done]) or any line in found { line.number == done + 1 }
    }

    written = bytes.utf8() else fail Mistake { line: index + 1, message: "the line isn't UTF-8" }

    // An editor may show this as two lines, and the second would be lost in a comment or a name.
    if unicode.trim(written).char_list().any(c => is_line_break(c)) {
      fail Mistake { line: index + 1, message: "there's a line break here that isn't LF or CR LF" }
    }

    tidy = unicode.words(written).join(" ")
    if tidy.is_empty() or tidy.starts_with("#") { continue }
    (keyword, value) = tidy.cut(' ')
    line = Line { number: index + 1, keyword, value: value else "" }
    if tidy.char_list().any(c => c.is_unsafe_to_print()) {
      fail line.mistake("there's a control character in this line")
    }

    found.push(line)
  }

  found
}

fn sections(lines: [Line]) -> List<Section> {
  // Each line is in one section, below the nearest heading.
  claim if succeeds { divide(result, lines) }

  var found = List<Section>()
  for at, line in lines {
    invariant divide(found, lines[..at])

    if line.keyword == "route" or line.keyword == "connect" {
      found.push(Section { heading: line })
    } else {
      edit section = found.last() else fail line.mistake("expected `route` or `connect`")
      section.lines.push(line)
    }
  }

  found
}

fn is_line_break(c: Char) -> Bool {
  c is '\r' | '\u{b}' | '\u{c}' | '\u{85}' | '\u{2028}' | '\u{2029}'
}

fn Section.allow_only(self, keywords: [Str]) {
  claim if succeeds {
    every line in @lines { keywords.has(line.keyword) }
  }

  for line in @lines {
    if not keywords.has(line.keyword) {
      fail line.mistake("expected one of {keywords.join(", ")}, but found `{line.keyword}`")
    }
  }
}

// Returns the line with this keyword, which mustn't be given twice.
fn Section.single(self, keyword: Str) -> Line? {
  claim if succeeds {
    every line in @lines {
      if line.keyword == keyword { result == line }
    }
  }

  claim if succeeds and result is some(line) { line.keyword == keyword and @lines.has(line) }
  claim if succeeds {
    every j in 0..@lines.size {
      every i in 0..j { @lines[i].keyword != keyword or @lines[j].keyword != keyword }
    }
  }

  at_most_one(@lines.filter(line => line.keyword == keyword))
}

fn at_most_one(lines: [Line]) -> Line? {
  if lines.get(1) is some(second) { fail second.mistake("`{second.keyword}` is given twice") }
  lines.first()
}

fn Section.required(self, keyword: Str) -> Line { @single(keyword) else fail @missing(keyword) }

fn Section.missing(self, keyword: Str, hint: Str = "") -> Mistake {
  @heading.mistake("a `{keyword}` line is missing below this one{hint}")
}
