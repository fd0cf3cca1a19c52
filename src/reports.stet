// The listings with which desk staff can check a timetable.
import ./clock
import ./cycle { Stretch }
import ./layout
import ./schedule { Route }
import ./transfer { Transfer }

pub fn departures(route: Route) -> Text {
  times = route.schedule.departures.map(time => clock.show(time))
  layout.heading(route.name) + layout.paragraph(times.join(", "))
}

// Describes the pattern of waits in each stretch of the day.
pub fn cycles(transfer: Transfer) -> Text {
  var page = layout.heading(transfer.title())
  for stretch in cycle.stretches(transfer) {
    page += layout.paragraph(
      "{span(stretch)}: {service(transfer, stretch)}{ride(transfer, stretch)}"
    )
    if pattern(stretch) is some(waits) { page += layout.paragraph(waits, indent: 2) }
  }

  page
}

fn span(stretch: Stretch) -> Text {
  match stretch.departures {
    [first, .., last] => "{clock.show(first)} to {clock.show(last)}"
    else => clock.show(stretch.departures[0])
  }
}

fn service(transfer: Transfer, stretch: Stretch) -> Text {
  match stretch.service {
    :steady(feeder, onward, _) =>
      "{transfer.feeder.name} every {feeder.interval.with_noun("minute")}, "
        + "{transfer.onward.name} every {onward.interval}"
    :irregular(_) => "outside the regular service"
    :too_late => "too late for {transfer.onward.name}"
  }
}

fn ride(transfer: Transfer, stretch: Stretch) -> Text {
  if not transfer.periods.is_empty() and stretch.service.ride() is some(minutes) {
    ", ride {minutes}"
  } else {
    ""
  }
}

fn pattern(stretch: Stretch) -> Text? {
  waits = stretch.waits.map(wait => "{wait}")
  match stretch.service {
    :steady(feeder, onward, _) => {
      count = cycle.length(feeder.interval, onward.interval)
      length = "{(count * feeder.interval).with_noun("minute")} ({count.with_noun("departure")})"
      cut_short = if waits.size <= count {
        ", but the service changes before it repeats"
      } else {
        ""
      }

      "The cycle is {length}{cut_short}. Waits: {waits.first_items(count).join(", ")}."
    }
    :irregular(_) => "Waits: {waits.join(", ")}."
    :too_late => none
  }
}
