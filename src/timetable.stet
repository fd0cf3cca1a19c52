// Reads a timetable file. README.md describes the format.
import unicode
import ./clock { Interval, Time }
import ./schedule { Part, Schedule, Spell }

// `vehicle` is what a card calls one departure, such as "bus" or "ferry".
pub data Route { name: Text, vehicle: Text, schedule: Schedule }

pub data Timetable { routes: Map<Text, Route> }

pub data Mistake { line: Int, message: Text }

type Line { number: Int, keyword: Text, value: Text }

// A heading, such as `route Ferry`, and the lines below it.
type Section { heading: Line, lines: List<Line> = [] }

pub fn parse(input: [u8]) -> Timetable {
  var routes = Map<Text, Route>()
  for section in sections(input) {
    route = section.route()
    if routes.has(route.name) {
      fail section.heading.mistake("there's already a route named {route.name}")
    }

    routes[route.name] = route
  }

  Timetable { routes }
}

fn sections(input: [u8]) -> List<Section> {
  without_mark = input.strip_prefix("\u{feff}") else input
  var found = List<Section>()
  for index, bytes in without_mark.split('\n').list() {
    written = bytes.utf8() else fail Mistake { line: index + 1, message: "the line isn't UTF-8" }
    tidy = unicode.words(written).join(" ")
    if tidy.is_empty() or tidy.starts_with("#") { continue }
    (keyword, value) = tidy.cut(' ')
    line = Line { number: index + 1, keyword, value: value else "" }
    if tidy.char_list().any(c => c.is_unsafe_to_print()) {
      fail line.mistake("there's a control character in this line")
    }

    if keyword == "route" {
      found.push(Section { heading: line })
    } else {
      edit section = found.last() else fail line.mistake("expected `route NAME`")
      section.lines.push(line)
    }
  }

  found
}

fn Section.route(self) -> Route {
  name = @heading.value
  if name.is_empty() { fail @heading.mistake("the route needs a name") }
  @allow_only(["vehicle", "first", "every", "then"])

  vehicle = @single("vehicle")
  if vehicle is some(line) and line.value.is_empty() {
    fail line.mistake("expected a word such as bus or ferry")
  }

  Route { name, vehicle: vehicle?.value else "departure", schedule: Schedule(@spells()) }
}

fn Section.spells(self) -> List<Spell> {
  first = @required("first")
  var spells: List<Spell> = [Spell { first: first.time(first.value) }]
  for line in @lines {
    if line.keyword != "every" and line.keyword != "then" { continue }
    if line.number < first.number { fail line.mistake("`first` has to come before this line") }

    edit spell = spells[spells.size - 1]
    if line.keyword == "then" {
      spells.push(Spell { first: line.time_after(spell.end(), line.value) })
    } else {
      words = line.value.words().list()
      [minutes, "until", time] = words else fail line.mistake("expected `every MINUTES until TIME`")
      part = Part { interval: line.interval(minutes), until: line.time_after(spell.end(), time) }
      spell.parts.push(part)
    }
  }

  spells
}

fn Section.allow_only(self, keywords: [Str]) {
  for line in @lines {
    if not keywords.has(line.keyword) {
      fail line.mistake("expected one of {keywords.join(", ")}, but found `{line.keyword}`")
    }
  }
}

// Returns the line with this keyword, which mustn't be given twice.
fn Section.single(self, keyword: Str) -> Line? {
  lines = @lines.filter(line => line.keyword == keyword)
  if lines.get(1) is some(second) { fail second.mistake("`{keyword}` is given twice") }
  lines.first()
}

fn Section.required(self, keyword: Str) -> Line {
  @single(keyword) else fail @heading.mistake("a `{keyword}` line is missing below this one")
}

fn Line.mistake(self, message: Str) -> Mistake { Mistake { line: @number, message } }

fn Line.time(self, word: Str) -> Time {
  clock.parse(word) else fail @mistake("expected a time from 0:00 to 47:59, but found `{word}`")
}

fn Line.time_after(self, earlier: Time, word: Str) -> Time {
  time = @time(word)
  if time <= earlier {
    fail @mistake("{word} isn't later than {clock.show(earlier)} (past midnight, 0:10 is 24:10)")
  }

  time
}

fn Line.interval(self, word: Str) -> Interval {
  if word.parse_digits(10) is some(minutes) and Interval.of(minutes) is some(interval) {
    return interval
  }

  fail @mistake("expected minutes from 1 to {clock.last_minute}, but found `{word}`")
}
