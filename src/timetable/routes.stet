// Reads a `route` section.
part of timetable

// What a route's `first`, `every` and `then` lines say.
type Service { spells: List<Spell>, parts: List<WrittenPart> }

// An `every` line, with the hours that it's for.
type WrittenPart { line_number: Int, interval: Interval, hours: Hours }

fn Section.route(self) -> Route {
  claim if succeeds { @gives_route(result) }

  name = @heading.value
  if name.is_empty() { fail @heading.mistake("the route needs a name") }
  if name.contains("->") { fail @heading.mistake("a route's name can't contain ->") }
  @allow_only(["vehicle", "first", "every", "then"])

  vehicle = @single("vehicle")
  if vehicle is some(line) and line.value.is_empty() {
    fail line.mistake("expected a word such as bus or ferry")
  }

  service = @service()
  schedule = Schedule(service.spells)
  refuse_lost_parts(service.parts, schedule.departures)
  Route { name, vehicle: vehicle?.value else "departure", schedule }
}

fn Section.service(self) -> Service {
  proved require every line in @lines { line.keyword is "vehicle" | "first" | "every" | "then" }

  claim if succeeds {
    @gives_spells(result.spells) and schedule.are_in_order(result.spells)
  }

  claim if succeeds { give_parts(timed_lines(@lines), result.parts) }

  first = @required("first")
  start = first.time(first.value)
  var spells = List<Spell>(), parts = List<WrittenPart>()
  for at, line in @lines {
    invariant give_so_far(@lines[..at], first, spells, parts)

    if line.keyword == "vehicle" { continue }
    if line.keyword == "first" {
      spells.push(Spell { first: start })
      continue
    }

    spec before = spells
    edit spell = spells.last() else fail line.mistake("`first` has to come before this line")
    from = spell.end()
    if line.keyword == "then" {
      spells.push(Spell { first: line.time_after(from, line.value) })
    } else {
      part = line.part_after(from)
      spell.parts.push(part)
      hours = Hours { from, until: part.until }
      parts.push(WrittenPart { line_number: line.number, interval: part.interval, hours })
    }

    // The line and the spells have each gained the same step.
    prove spells.flat_map(each => steps_of(each))
      == before.flat_map(each => steps_of(each)) + [line.step()]
    prove later_steps(@lines[..at + 1]) == later_steps(@lines[..at]) + [line.step()]
  }

  Service { spells, parts }
}

// A long interval can reach right past the next part of the day, whose service would then vanish.
fn refuse_lost_parts(parts: [WrittenPart], departures: [Time]) {
  claim if succeeds {
    every part in parts {
      if part.hours.from + part.interval <= part.hours.until {
        any time in departures { part.hours.from <= time < part.hours.until }
      }
    }
  }

  for WrittenPart { line_number, interval, hours } in parts {
    if hours.from + interval <= hours.until and not departures.any(time => hours.has(time)) {
      message = "nothing would leave from {clock.show(hours.from)} to {clock.show(hours.until)}, "
        + "because of the interval before it "
        + "(end that part on its last departure, and begin this one with `then`)"
      fail Mistake { line: line_number, message }
    }
  }
}

fn Line.part_after(self, earlier: Time) -> Part {
  claim if succeeds and @keyword == "every" { @step() == :repeats(result.interval, result.until) }

  words = @value.words().list()
  [minutes, "until", time] = words else fail @mistake("expected `every MINUTES until TIME`")
  Part { interval: @minutes(minutes, least: 1), until: @time_after(earlier, time) }
}
