// The listings with which desk staff can check a timetable.
import ./clock
import ./layout
import ./schedule { Route }

pub fn departures(route: Route) -> Text {
  times = route.schedule.departures.map(time => clock.show(time))
  layout.heading(route.name) + layout.paragraph(times.join(", "))
}
