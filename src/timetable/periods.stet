// Reads a connection's periods, in which the ride isn't the plain one.
part of timetable

fn Section.periods(self, feeder: Route) -> List<Period> {
  claim if succeeds {
    @gives_periods(result) and are_sound(result, feeder.schedule.departures)
  }

  claim if succeeds { are_clear_at_night(result, feeder.schedule.departures) }

  lines = @lines.filter(line => line.is_period())
  var found = List<Period>()
  for line in lines {
    period = line.period()
    if found.find_where(other => other.hours.overlaps(period.hours)) is some(above) {
      fail line.mistake("this period overlaps the one on line {lines[above].number}")
    }

    if not feeder.schedule.departures.any(leaves => period.hours.has(leaves)) {
      fail line.mistake(
        "{feeder.name} has no departure in this period (past midnight, 0:30 is 24:30)"
      )
    }

    found.push(period)
  }

  // This waits for all the periods, since any of them may be the one that has a night departure.
  refuse_unclear_nights(lines, found, feeder)
  found
}

// If a period has a night departure only by the watch, nothing says which ride was meant for it.
fn refuse_unclear_nights(lines: [Line], periods: [Period], feeder: Route) {
  proved require lines.size == periods.size

  claim if succeeds { are_clear_at_night(periods, feeder.schedule.departures) }

  left_out = feeder.schedule.night_departures()
    .filter(leaves => not periods.any(period => period.hours.has(leaves)))
  for at, period in periods {
    if left_out.first_where(time => period.hours.has(clock.watch_time(time))) is some(leaves) {
      fail lines[at].mistake(
        "{feeder.name} leaves at {clock.show(leaves)}, which isn't in this period or any other "
          + "(write times past midnight as 24:00 or later, or begin this period at its first departure)"
      )
    }
  }
}

// A badly written period counts too, or the plain ride below it would be blamed as a repeat.
fn Line.is_period(self) -> Bool { @keyword == "ride" and @value.has(' ') }

fn Line.period(self) -> Period {
  claim if succeeds { @gives_period(result) }

  words = @value.words().list()
  [minutes, "from", start, "until", end] = words else {
    // Something like `ride 14 minutes` was more likely meant as the plain ride.
    if not words.has("from") and not words.has("until") { fail @not_minutes(@value) }
    fail @mistake("expected `ride MINUTES from TIME until TIME`")
  }

  ride = @minutes(minutes)
  from = @time(start)
  Period { ride, hours: Hours { from, until: @time_after(from, end) } }
}
