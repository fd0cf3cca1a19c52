// What the lines of a timetable mean. The reader's claims are in these terms, and its code doesn't
// use them.
part of timetable

spec fn Line.is_heading(self) -> Bool { @keyword == "route" or @keyword == "connect" }

// The sections hold exactly these lines, in order, and each heading begins one.
spec fn divide(all: [Section], lines: [Line]) -> Bool {
  all.flat_map(section => [section.heading] + section.lines) == lines and every section in all {
    section.heading.is_heading() and every line in section.lines { not line.is_heading() }
  }
}

// The heading names the two routes, and each line below it gives the ride, the walk or the margin.
// None of those is left to a default.
spec fn Section.gives_transfer(self, transfer: Transfer, routes: Map<Text, Route>) -> Bool {
  @heading.value.cut_text("->") is (from, some(to))
    and routes.get(from.trim()) == transfer.feeder
    and routes.get(to.trim()) == transfer.onward
    and @has("ride")
    and @has("walk")
    and @has("margin")
    and every line in @lines {
      minutes = line.value.parse_digits(10)
      (line.keyword == "ride" and minutes == transfer.ride)
        or (line.keyword == "walk" and minutes == transfer.walk)
        or (line.keyword == "margin" and minutes == transfer.margin)
    }
}

spec fn Section.has(self, keyword: Str) -> Bool {
  any line in @lines { line.keyword == keyword }
}
