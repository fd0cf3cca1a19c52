// Reads a `connect` section.
part of timetable

fn Section.transfer(self, routes: Map<Text, Route>) -> Transfer {
  claim if succeeds { @gives_transfer(result, routes) }

  (from, some(to)) =
    @heading.value.cut_text("->") else fail @heading.mistake("expected `connect ROUTE -> ROUTE`")
  @allow_only(["ride", "walk", "margin"])

  feeder = @heading.route_named(from.trim(), routes)
  onward = @heading.route_named(to.trim(), routes)
  periods = @periods(feeder)
  plain = Section { heading: @heading, lines: @lines.filter(line => not line.is_period()) }
  if not periods.is_empty() and plain.single("ride") is none {
    fail @heading.mistake("a `ride` line is missing below this one (a period doesn't replace it)")
  }

  // None of these has a default, so that a forgotten line can't shorten anyone's transfer.
  ride = plain.required_minutes("ride")
  walk = plain.required_minutes("walk")
  margin = plain.required_minutes("margin")
  Transfer(feeder, onward, ride, periods, walk, margin)
}

fn Section.required_minutes(self, keyword: Str) -> Minutes {
  line = @required(keyword)
  line.minutes(line.value)
}

fn Line.route_named(self, name: Str, routes: Map<Text, Route>) -> Route {
  routes.get(name) else fail @mistake("there's no route named `{name}`")
}
