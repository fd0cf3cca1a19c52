// Writes timetables with a bus and a ferry. Their lines are given with "; " between them.
import /src/timetable
import /src/transfer { Period, Transfer }

// A connection has these minutes, unless its test gives others.
pub const usual_ride = 14
pub const usual_walk = 4
pub const usual_margin = 2

pub const every_ten = "first 9:00; every 10 until 15:00"
pub const half_hourly = "first 9:30; every 30 until 15:30"

// `terms` are the lines below `connect`.
pub fn timetable_text(bus: Str, ferry: Str, terms: Str) -> Text {
  lines = "route Bus; vehicle bus; {bus}; route Ferry; vehicle ferry; {ferry}; "
    + "connect Bus -> Ferry; {terms}"
  lines.replace("; ", "\n")
}

pub fn bus_to_ferry(
  bus: Str,
  ferry: Str,
  ride: Int = usual_ride,
  walk: Int = usual_walk,
  margin: Int = usual_margin,
  periods: Str = "",
) -> Transfer {
  text = timetable_text(bus, ferry, "ride {ride}; walk {walk}; margin {margin}; {periods}")
  parsed = timetable.parse(text) catch e { panic("{e.message}") }
  parsed.transfers[0]
}

pub fn written(time: Int) -> Text { "{time / 60}:{(time % 60).zero_pad(2)}" }

// Returns the lines of a route that lists each of its departures.
pub fn one_by_one(departures: [Int]) -> Text {
  "first {departures.map(time => written(time)).join("; then ")}"
}

// Returns the times at these minutes past each hour, in order.
pub fn each_hour(first_hour: Int, last_hour: Int, minutes: [Int]) -> List<Int> {
  List
    .filled_by((last_hour + 1 - first_hour) * 60, minute => first_hour * 60 + minute)
    .filter(time => minutes.has(time % 60))
}

pub fn period_line(period: Period) -> Text {
  "ride {period.ride} from {written(period.hours.from)} until {written(period.hours.until)}"
}
