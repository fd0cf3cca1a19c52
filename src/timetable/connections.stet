// Reads a `connect` section.
part of timetable

fn Section.transfer(self, routes: Map<Text, Route>) -> Transfer {
  claim if succeeds { @gives_transfer(result, routes) }

  (from, some(to)) =
    @heading.value.cut_text("->") else fail @heading.mistake("expected `connect ROUTE -> ROUTE`")
  @allow_only(["ride", "walk", "margin"])

  feeder = @heading.route_named(from.trim(), routes)
  onward = @heading.route_named(to.trim(), routes)
  periods = @periods(feeder)

  // None of these has a default, so that a forgotten line can't shorten anyone's transfer.
  ride = @plain_ride()
  walk = @required_minutes("walk")
  margin = @required_minutes("margin")
  Transfer(feeder, onward, ride, periods, walk, margin)
}

fn Section.plain_ride(self) -> Minutes {
  rides = @lines.filter(line => line.keyword == "ride")
  hint = if rides.is_empty() { "" } else { " (a period doesn't replace it)" }
  line = at_most_one(rides.filter(ride => not ride.is_period())) else fail @missing("ride", hint)
  line.minutes(line.value)
}

fn Section.required_minutes(self, keyword: Str) -> Minutes {
  line = @required(keyword)
  line.minutes(line.value)
}

fn Line.route_named(self, name: Str, routes: Map<Text, Route>) -> Route {
  routes.get(name) else fail @mistake("there's no route named `{name}`")
}
