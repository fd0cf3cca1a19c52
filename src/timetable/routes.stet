// Reads a `route` section.
part of timetable

fn Section.route(self) -> Route {
  claim if succeeds { @gives_route(result) }

  name = @heading.value
  if name.is_empty() { fail @heading.mistake("the route needs a name") }
  if name.contains("->") { fail @heading.mistake("a route's name can't contain ->") }
  @allow_only(["vehicle", "first", "every", "then"])

  vehicle = @single("vehicle")
  if vehicle is some(line) and line.value.is_empty() {
    fail line.mistake("expected a word such as bus or ferry")
  }

  route = Route { name, vehicle: vehicle?.value else "departure", schedule: Schedule(@spells()) }
  @refuse_lost_parts(route.schedule.departures)
  route
}

// A long interval can reach right past the next part of the day, whose service would then vanish.
fn Section.refuse_lost_parts(self, departures: [Time]) {
  claim if succeeds { @is_served_by(departures) }

  timed = @lines.filter(line => line.keyword != "vehicle")
  var from: Time = 0
  for at, line in timed {
    invariant at == 0 or timed[at - 1].ends() == from

    if line.keyword != "every" {
      from = line.time(line.value)
      continue
    }

    part = line.part_after(from)
    if from + part.interval <= part.until
        and not departures.any(time => from <= time < part.until) {
      fail line.mistake(
        "nothing would leave from {clock.show(from)} to {clock.show(part.until)}, because of the "
          + "interval before it (end that part on its last departure, and begin this one with `then`)"
      )
    }

    from = part.until
  }
}

fn Section.spells(self) -> List<Spell> {
  claim if succeeds { @gives_spells(result) and schedule.are_in_order(result) }

  first = @required("first")
  var spells: List<Spell> = [Spell { first: first.time(first.value) }]
  for at, line in @lines {
    invariant spells.size > 0 and schedule.are_in_order(spells)
    invariant spells.flat_map(spell => steps_of(spell))
      == [first.step()] + later_steps(@lines[..at])

    if line.keyword != "every" and line.keyword != "then" { continue }
    if line.number < first.number { fail line.mistake("`first` has to come before this line") }

    edit spell = spells[spells.size - 1]
    if line.keyword == "then" {
      spells.push(Spell { first: line.time_after(spell.end(), line.value) })
    } else {
      spell.parts.push(line.part_after(spell.end()))
    }
  }

  spells
}

fn Line.part_after(self, earlier: Time) -> Part {
  claim if succeeds and @keyword == "every" { @step() == :repeats(result.interval, result.until) }

  words = @value.words().list()
  [minutes, "until", time] = words else fail @mistake("expected `every MINUTES until TIME`")
  Part { interval: @minutes(minutes, least: 1), until: @time_after(earlier, time) }
}
