// What the lines of a timetable mean. The reader's claims are in these terms, and its code doesn't
// use them.
part of timetable

spec fn Line.is_heading(self) -> Bool { @keyword == "route" or @keyword == "connect" }

// The sections hold exactly these lines, in order, and each heading begins one.
spec fn divide(all: [Section], lines: [Line]) -> Bool {
  all.flat_map(section => [section.heading] + section.lines) == lines and every section in all {
    section.heading.is_heading() and every line in section.lines { not line.is_heading() }
  }
}

// The heading names the two routes, and each line below it gives a period, the plain ride, the walk
// or the margin. None of the last three is left to a default.
spec fn Section.gives_transfer(self, transfer: Transfer, routes: Map<Text, Route>) -> Bool {
  @heading.value.cut_text("->") is (from, some(to))
    and routes.get(from.trim()) == transfer.feeder
    and routes.get(to.trim()) == transfer.onward
    and @gives_periods(transfer.periods)
    and are_clear_at_night(transfer.periods, transfer.feeder.schedule.departures)
    and (any line in @lines { line.keyword == "ride" and not line.is_about_a_period() })
    and @has("walk")
    and @has("margin")
    and every line in @lines {
      minutes = line.value.parse_digits(10)
      line.is_about_a_period()
        or (line.keyword == "ride" and minutes == transfer.ride)
        or (line.keyword == "walk" and minutes == transfer.walk)
        or (line.keyword == "margin" and minutes == transfer.margin)
    }
}

spec fn Line.is_about_a_period(self) -> Bool { @keyword == "ride" and @value.bytes.has(' ') }

// There's a period for each line that's about one, and no other.
spec fn Section.gives_periods(self, periods: [Period]) -> Bool {
  written = @lines.filter(line => line.is_about_a_period())
  periods.size == written.size and every i, line in written { line.gives_period(periods[i]) }
}

spec fn Line.gives_period(self, period: Period) -> Bool {
  words = @value.word_list()
  words.size == 5
    and words[0].parse_digits(10) == period.ride
    and words[1] == "from"
    and clock.time_written(words[2]) == period.hours.from
    and words[3] == "until"
    and clock.time_written(words[4]) == period.hours.until
}

// No night departure keeps the plain ride while a period has the time that a watch shows for it.
spec fn are_clear_at_night(periods: [Period], departures: [Time]) -> Bool {
  every leaves in departures {
    if 24 * 60 <= leaves < departures[0] + 24 * 60 and is_in_a_period(leaves - 24 * 60, periods) {
      is_in_a_period(leaves, periods)
    }
  }
}

spec fn is_in_a_period(time: Int, periods: [Period]) -> Bool {
  any period in periods { period.hours.from <= time < period.hours.until }
}

spec fn Section.has(self, keyword: Str) -> Bool {
  any line in @lines { line.keyword == keyword }
}

// What one line says about when a route runs.
spec type Step = starts(at: Int) | repeats(interval: Int, until: Int) | nonsense

spec fn Line.step(self) -> Step {
  if @keyword != "every" {
    return if clock.time_written(@value) is some(time) { :starts(time) } else { :nonsense }
  }

  words = @value.word_list()
  if words.size == 3
      and words[1] == "until"
      and words[0].parse_digits(10) is some(interval)
      and clock.time_written(words[2]) is some(until) {
    :repeats(interval, until)
  } else {
    :nonsense
  }
}

spec fn later_steps(lines: [Line]) -> [Step] {
  lines.filter(line => line.keyword == "every" or line.keyword == "then").map(line => line.step())
}

spec fn steps_of(spell: Spell) -> [Step] {
  [Step.starts(spell.first)] + spell.parts.map(part => Step.repeats(part.interval, part.until))
}

// The spells are just what `first` says, and then each `every` and `then` in turn.
spec fn Section.gives_spells(self, spells: [Spell]) -> Bool {
  @has("first") and every line in @lines {
    if line.keyword == "first" {
      spells.flat_map(spell => steps_of(spell)) == [line.step()] + later_steps(@lines)
    }
  }
}

// Each `every` line is one of the parts, and its hours begin where the line above it ends.
spec fn give_parts(timed: [Line], parts: [WrittenPart]) -> Bool {
  every i in 1..timed.size {
    if timed[i - 1].ends() is some(from) and timed[i].step() is :repeats(interval, until) {
      any part in parts {
        part.interval == interval and part.hours.from == from and part.hours.until == until
      }
    }
  }
}

// The spells and the parts are what these lines of a route say. There are none until its `first`.
spec fn give_so_far(lines: [Line], first: Line, spells: [Spell], parts: [WrittenPart]) -> Bool {
  start: [Step] = if spells.size == 0 { [] } else { [first.step()] }
  schedule.are_in_order(spells)
    and give_parts(timed_lines(lines), parts)
    and spells.flat_map(spell => steps_of(spell)) == start + later_steps(lines)
    and if spells.last() is some(spell) {
      lines.any(line => line.keyword == "first")
        and timed_lines(lines).last()?.ends() == spell.closes()
    } else {
      every line in lines { line.keyword == "vehicle" }
    }
}

spec fn timed_lines(lines: [Line]) -> [Line] { lines.filter(line => line.keyword != "vehicle") }

// Whenever a part of the day lasts as long as its own interval, something leaves in it.
spec fn Section.is_served_by(self, departures: [Time]) -> Bool {
  timed = timed_lines(@lines)
  every i in 1..timed.size {
    if timed[i - 1].ends() is some(from)
        and timed[i].step() is :repeats(interval, until)
        and from + interval <= until {
      any time in departures { from <= time < until }
    }
  }
}

spec fn Line.ends(self) -> Int? {
  match @step() {
    :starts(at) => at
    :repeats(_, until) => until
    :nonsense => none
  }
}

// The heading names the route, and each line below it gives the vehicle or some of the departures.
spec fn Section.gives_route(self, route: Route) -> Bool {
  route.name == @heading.value
    and (@has("vehicle") or route.vehicle == "departure")
    and (every line in @lines {
      (line.keyword == "vehicle" and line.value == route.vehicle)
        or line.keyword == "first"
        or line.keyword == "every"
        or line.keyword == "then"
    })
    and @is_served_by(route.schedule.departures)
    and any spells: List<Spell> {
      @gives_spells(spells) and route.schedule.departures == schedule.departures_of(spells)
    }
}

// Each section gives one route or one connection, and the timetable has nothing else.
spec fn give_timetable(all: [Section], timetable: Timetable) -> Bool {
  routes = all.filter(section => section.heading.keyword == "route")
  connections = all.filter(section => section.heading.keyword == "connect")
  timetable.routes.size == routes.size
    and (every section in routes {
      timetable.routes.get(section.heading.value) is some(route) and section.gives_route(route)
    })
    and timetable.transfers.size == connections.size
    and every i, section in connections {
      section.gives_transfer(timetable.transfers[i], timetable.routes)
    }
}

spec fn file_lines(input: [u8]) -> List<List<u8>> {
  (if input.starts_with("\u{feff}") { input[3..] } else { input }).parts('\n')
}

// A blank line or a comment.
spec fn says_nothing(bytes: [u8]) -> Bool {
  bytes.utf8() is some(written)
    and (unicode.words(written).size == 0 or unicode.words(written)[0][0] == '#')
}
