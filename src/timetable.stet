// Reads a timetable file. README.md describes the format.
part meaning

import unicode
import ./clock { Hours, Interval, Minutes, Time }
import ./schedule { Part, Route, Schedule, Spell }
import ./transfer { Period, Transfer, are_sound }

pub data Timetable { routes: Map<Text, Route>, transfers: List<Transfer> }

pub data Mistake { line: Int, message: Text }

type Line { number: Int, keyword: Text, value: Text }

// A heading, such as `route Ferry` or `connect Bus -> Ferry`, and the lines below it.
type Section { heading: Line, lines: List<Line> = [] }

pub fn parse(input: [u8]) -> Timetable {
  // An accepted timetable is just what its lines say.
  claim if succeeds {
    divide(sections(lines_of(input)), lines_of(input))
      and give_timetable(sections(lines_of(input)), result)
  }

  all = sections(lines_of(input))
  route_sections = all.filter(section => section.heading.keyword == "route")
  var routes = Map<Text, Route>()
  for at, section in route_sections {
    invariant routes.size == at
    invariant every done in route_sections[..at] {
      routes.get(done.heading.value) is some(route) and done.gives_route(route)
    }

    route = section.route()
    if routes.has(route.name) {
      fail section.heading.mistake("there's already a route named {route.name}")
    }

    routes[route.name] = route
  }

  connections = all.filter(section => section.heading.keyword == "connect")
  Timetable { transfers: connections.map(section => section.transfer(routes)), routes }
}

// Returns each line that isn't blank or a comment.
fn lines_of(input: [u8]) -> List<Line> {
  claim if succeeds {
    every index, bytes in file_lines(input) {
      says_nothing(bytes) or any line in result { line.number == index + 1 }
    }
  }

  without_mark = input.strip_prefix("\u{feff}") else input
  var found = List<Line>()
  for index, bytes in without_mark.split('\n').list() {
    invariant every done in 0..index {
      says_nothing(file_lines(input)[done]) or any line in found { line.number == done + 1 }
    }

    written = bytes.utf8() else fail Mistake { line: index + 1, message: "the line isn't UTF-8" }

    // An editor may show this as two lines, and the second would be lost in a comment or a name.
    if unicode.trim(written).char_list().any(c => is_line_break(c)) {
      fail Mistake { line: index + 1, message: "there's a line break here that isn't LF or CR LF" }
    }

    tidy = unicode.words(written).join(" ")
    if tidy.is_empty() or tidy.starts_with("#") { continue }
    (keyword, value) = tidy.cut(' ')
    line = Line { number: index + 1, keyword, value: value else "" }
    if tidy.char_list().any(c => c.is_unsafe_to_print()) {
      fail line.mistake("there's a control character in this line")
    }

    found.push(line)
  }

  found
}

fn sections(lines: [Line]) -> List<Section> {
  // Each line is in one section, below the nearest heading.
  claim if succeeds { divide(result, lines) }

  var found = List<Section>()
  for at, line in lines {
    invariant divide(found, lines[..at])

    if line.keyword == "route" or line.keyword == "connect" {
      found.push(Section { heading: line })
    } else {
      edit section = found.last() else fail line.mistake("expected `route` or `connect`")
      section.lines.push(line)
    }
  }

  found
}

fn is_line_break(c: Char) -> Bool {
  c is '\r' | '\u{b}' | '\u{c}' | '\u{85}' | '\u{2028}' | '\u{2029}'
}

fn Section.route(self) -> Route {
  claim if succeeds { @gives_route(result) }

  name = @heading.value
  if name.is_empty() { fail @heading.mistake("the route needs a name") }
  if name.contains("->") { fail @heading.mistake("a route's name can't contain ->") }
  @allow_only(["vehicle", "first", "every", "then"])

  vehicle = @single("vehicle")
  if vehicle is some(line) and line.value.is_empty() {
    fail line.mistake("expected a word such as bus or ferry")
  }

  route = Route { name, vehicle: vehicle?.value else "departure", schedule: Schedule(@spells()) }
  @refuse_lost_parts(route.schedule.departures)
  route
}

// A long interval can reach right past the next part of the day, whose service would then vanish.
fn Section.refuse_lost_parts(self, departures: [Time]) {
  claim if succeeds { @is_served_by(departures) }

  timed = @lines.filter(line => line.keyword != "vehicle")
  var from: Time = 0
  for at, line in timed {
    invariant at == 0 or timed[at - 1].ends() == from

    if line.keyword != "every" {
      from = line.time(line.value)
      continue
    }

    part = line.part_after(from)
    if from + part.interval <= part.until
        and not departures.any(time => from <= time < part.until) {
      fail line.mistake(
        "nothing would leave from {clock.show(from)} to {clock.show(part.until)}, because of the "
          + "interval before it (end that part on its last departure, and begin this one with `then`)"
      )
    }

    from = part.until
  }
}

fn Section.spells(self) -> List<Spell> {
  claim if succeeds { @gives_spells(result) and schedule.are_in_order(result) }

  first = @required("first")
  var spells: List<Spell> = [Spell { first: first.time(first.value) }]
  for at, line in @lines {
    invariant spells.size > 0 and schedule.are_in_order(spells)
    invariant spells.flat_map(spell => steps_of(spell))
      == [first.step()] + later_steps(@lines[..at])

    if line.keyword != "every" and line.keyword != "then" { continue }
    if line.number < first.number { fail line.mistake("`first` has to come before this line") }

    edit spell = spells[spells.size - 1]
    if line.keyword == "then" {
      spells.push(Spell { first: line.time_after(spell.end(), line.value) })
    } else {
      spell.parts.push(line.part_after(spell.end()))
    }
  }

  spells
}

fn Section.transfer(self, routes: Map<Text, Route>) -> Transfer {
  claim if succeeds { @gives_transfer(result, routes) }

  (from, some(to)) =
    @heading.value.cut_text("->") else fail @heading.mistake("expected `connect ROUTE -> ROUTE`")
  @allow_only(["ride", "walk", "margin"])

  feeder = @heading.route_named(from.trim(), routes)
  onward = @heading.route_named(to.trim(), routes)
  periods = @periods(feeder)
  plain = Section { heading: @heading, lines: @lines.filter(line => not line.is_period()) }
  if not periods.is_empty() and plain.single("ride") is none {
    fail @heading.mistake("a `ride` line is missing below this one (a period doesn't replace it)")
  }

  // None of these has a default, so that a forgotten line can't shorten anyone's transfer.
  ride = plain.required_minutes("ride")
  walk = plain.required_minutes("walk")
  margin = plain.required_minutes("margin")
  Transfer(feeder, onward, ride, periods, walk, margin)
}

fn Section.periods(self, feeder: Route) -> List<Period> {
  claim if succeeds {
    @gives_periods(result) and are_sound(result, feeder.schedule.departures)
  }

  claim if succeeds { are_clear_at_night(result, feeder.schedule.departures) }

  lines = @lines.filter(line => line.is_period())
  var found = List<Period>()
  for line in lines {
    period = line.period()
    if found.find_where(other => other.hours.overlaps(period.hours)) is some(above) {
      fail line.mistake("this period overlaps the one on line {lines[above].number}")
    }

    if not feeder.schedule.departures.any(leaves => period.hours.has(leaves)) {
      fail line.mistake(
        "{feeder.name} has no departure in this period (past midnight, 0:30 is 24:30)"
      )
    }

    found.push(period)
  }

  // This waits for all the periods, since any of them may be the one that has a night departure.
  refuse_unclear_nights(lines, found, feeder)
  found
}

// If a period has a night departure only by the watch, nothing says which ride was meant for it.
fn refuse_unclear_nights(lines: [Line], periods: [Period], feeder: Route) {
  proved require lines.size == periods.size

  claim if succeeds { are_clear_at_night(periods, feeder.schedule.departures) }

  left_out = feeder.schedule.night_departures()
    .filter(leaves => not periods.any(period => period.hours.has(leaves)))
  for at, period in periods {
    if left_out.first_where(time => period.hours.has(clock.watch_time(time))) is some(leaves) {
      fail lines[at].mistake(
        "{feeder.name} leaves at {clock.show(leaves)}, which isn't in this period or any other "
          + "(write times past midnight as 24:00 or later, or begin this period at its first departure)"
      )
    }
  }
}

fn Section.allow_only(self, keywords: [Str]) {
  claim if succeeds {
    every line in @lines { keywords.has(line.keyword) }
  }

  for line in @lines {
    if not keywords.has(line.keyword) {
      fail line.mistake("expected one of {keywords.join(", ")}, but found `{line.keyword}`")
    }
  }
}

// Returns the line with this keyword, which mustn't be given twice.
fn Section.single(self, keyword: Str) -> Line? {
  claim if succeeds {
    every line in @lines {
      if line.keyword == keyword { result == line }
    }
  }

  claim if succeeds and result is some(line) { line.keyword == keyword and @lines.has(line) }

  lines = @lines.filter(line => line.keyword == keyword)
  if lines.get(1) is some(second) { fail second.mistake("`{keyword}` is given twice") }
  lines.first()
}

fn Section.required(self, keyword: Str) -> Line {
  @single(keyword) else fail @heading.mistake("a `{keyword}` line is missing below this one")
}

fn Section.required_minutes(self, keyword: Str) -> Minutes {
  line = @required(keyword)
  line.minutes(line.value)
}

fn Line.mistake(self, message: Str) -> Mistake { Mistake { line: @number, message } }

fn Line.route_named(self, name: Str, routes: Map<Text, Route>) -> Route {
  routes.get(name) else fail @mistake("there's no route named `{name}`")
}

fn Line.time(self, word: Str) -> Time {
  clock.parse(word) else fail @mistake("expected a time from 0:00 to 47:59, but found `{word}`")
}

fn Line.time_after(self, earlier: Time, word: Str) -> Time {
  time = @time(word)
  if time <= earlier {
    fail @mistake("{word} isn't later than {clock.show(earlier)} (past midnight, 0:10 is 24:10)")
  }

  time
}

fn Line.part_after(self, earlier: Time) -> Part {
  claim if succeeds and @keyword == "every" { @step() == :repeats(result.interval, result.until) }

  words = @value.words().list()
  [minutes, "until", time] = words else fail @mistake("expected `every MINUTES until TIME`")
  Part { interval: @interval(minutes), until: @time_after(earlier, time) }
}

fn Line.interval(self, word: Str) -> Interval {
  if word.parse_digits(10) is some(minutes) and Interval.of(minutes) is some(interval) {
    return interval
  }

  fail @mistake("expected minutes from 1 to {clock.last_minute}, but found `{word}`")
}

// A badly written period counts too, or the plain ride below it would be blamed as a repeat.
fn Line.is_period(self) -> Bool { @keyword == "ride" and @value.has(' ') }

fn Line.period(self) -> Period {
  claim if succeeds { @gives_period(result) }

  words = @value.words().list()
  [minutes, "from", start, "until", end] = words else {
    // Something like `ride 14 minutes` was more likely meant as the plain ride.
    if not words.has("from") and not words.has("until") { fail @not_minutes(@value) }
    fail @mistake("expected `ride MINUTES from TIME until TIME`")
  }

  ride = @minutes(minutes)
  from = @time(start)
  Period { ride, hours: Hours { from, until: @time_after(from, end) } }
}

fn Line.minutes(self, word: Str) -> Minutes {
  if word.parse_digits(10) is some(number) and Minutes.of(number) is some(minutes) {
    return minutes
  }

  fail @not_minutes(word)
}

fn Line.not_minutes(self, found: Str) -> Mistake {
  @mistake("expected minutes from 0 to {clock.last_minute}, but found `{found}`")
}
