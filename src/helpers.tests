// Builds routes and transfers for tests.
import ./timetable
import ./transfer { Transfer }

// Each route is given as its lines in a timetable, with "; " between them.
pub fn bus_to_ferry(
  bus: Str,
  ferry: Str,
  ride: Int = 14,
  walk: Int = 4,
  margin: Int = 2,
) -> Transfer {
  text = "route Bus; vehicle bus; {bus}; route Ferry; vehicle ferry; {ferry}; "
    + "connect Bus -> Ferry; ride {ride}; walk {walk}; margin {margin}"
  parsed = timetable.parse(text.replace("; ", "\n")) catch e { panic("{e.message}") }
  parsed.transfers[0]
}
