// Reads a connection's periods, in which the ride isn't the plain one.
part of timetable

type WrittenPeriod { line_number: Int, period: Period }

fn Section.periods(self, feeder: Route) -> List<Period> {
  claim if succeeds {
    @gives_periods(result) and are_sound(result, feeder.schedule.departures)
  }

  claim if succeeds { are_clear_at_night(result, feeder.schedule.departures) }

  var written = List<WrittenPeriod>()
  for line in @lines.filter(line => line.is_period()) {
    period = line.period()
    if written.first_where(other => other.period.hours.overlaps(period.hours)) is some(above) {
      fail line.mistake("this period overlaps the one on line {above.line_number}")
    }

    if not feeder.schedule.departures.any(leaves => period.hours.has(leaves)) {
      fail line.mistake(
        "{feeder.name} has no departure in this period (past midnight, 0:30 is 24:30)"
      )
    }

    written.push(WrittenPeriod { line_number: line.number, period })
  }

  // This waits for all the periods, since any of them may be the one that has a night departure.
  refuse_unclear_nights(written, feeder)
  written.map(entry => entry.period)
}

// If a period has a night departure only by the watch, nothing says which ride was meant for it.
fn refuse_unclear_nights(written: [WrittenPeriod], feeder: Route) {
  claim if succeeds {
    are_clear_at_night(written.map(entry => entry.period), feeder.schedule.departures)
  }

  left_out = feeder.schedule.night_departures()
    .filter(leaves => not written.any(entry => entry.period.hours.has(leaves)))
  for WrittenPeriod { line_number, period } in written {
    leaves = left_out.first_where(time => period.hours.has(clock.watch_time(time))) else continue
    message = "{feeder.name} leaves at {clock.show(leaves)}, "
      + "which isn't in this period or any other (write times past midnight as 24:00 or later, "
      + "or begin this period at its first departure)"
    fail Mistake { line: line_number, message }
  }
}

// A badly written period counts too, or the plain ride below it would be blamed as a repeat.
fn Line.is_period(self) -> Bool { @keyword == "ride" and @value.has(' ') }

fn Line.period(self) -> Period {
  claim if succeeds { @gives_period(result) }

  words = @value.words().list()
  [minutes, "from", start, "until", end] = words else {
    // Something like `ride 14 minutes` was more likely meant as the plain ride.
    if not words.has("from") and not words.has("until") { fail @not_minutes(@value) }
    fail @mistake("expected `ride MINUTES from TIME until TIME`")
  }

  ride = @minutes(minutes)
  from = @time(start)
  Period { ride, hours: Hours { from, until: @time_after(from, end) } }
}
