// Generates whole days of service, with their periods and some hours to ask about.
import /src/clock { Hours }
import /src/transfer { Period, Transfer }
import ./model { Facts, Watched }
import ./samples { bus_to_ferry, period_line, written }

// Most of these share factors, as real intervals do, and two of them don't.
table Frequency | minutes: Int {
  ten           | 10
  thirty        | 30
  twenty        | 20
  fifteen       | 15
  hourly        | 60
  five          | 5
  twelve        | 12
  forty         | 40
  seven         | 7
  one           | 1
}

type HalfHours = Int where 0 <= it <= 8
type Few = Int where 0 <= it <= 20
type Start = Int where 0 <= it <= 90
type Ending = carries_on | takes_a_break(Start)

type DayPart { frequency: Frequency, half_hours: HalfHours, odd_minutes: Few, ending: Ending }
pub type DayRoute { first: Start, parts: [DayPart; 4] }

// A night's service runs past midnight.
table Opening | time: Int {
  morning     | 6 * 60
  night       | 22 * 60
  midnight    | 0
}

pub type Day {
  opening: Opening,
  bus: DayRoute,
  ferry: DayRoute,
  pub ride: Few,
  pub walk: Few,
  pub margin: Few,
  period_sketches: DayPeriods,
}

// A route's lines in a timetable, and the model's view of it. `lost_line` counts from 1 to the
// first line whose part of the day was due a departure and got none.
pub data Played { lines: Text, route: Watched, lost_line: Int? }

// Unless `may_lose_parts`, a part that would be lost is lengthened to reach its first departure.
pub fn DayRoute.play(self, opens: Int, may_lose_parts: Bool = false) -> Played {
  var route = Watched(opens + @first), lines = "first {written(opens + @first)}"
  var lost_line: Int? = none
  for part in @parts {
    interval = part.frequency.minutes
    var until = route.now + 1 + part.half_hours * 30 + part.odd_minutes
    is_lost = route.would_lose(interval, until)
    if is_lost and not may_lose_parts { until = route.due + 1 }
    lines.add("; every {interval} until {written(until)}")
    if is_lost and may_lose_parts and lost_line is none { lost_line = lines.count("; ") + 1 }
    route.run(interval, until)

    if part.ending is :takes_a_break(minutes) {
      route.start_afresh(until + 1 + minutes)
      lines.add("; then {written(route.now)}")
    }
  }

  Played { lines, route, lost_line }
}

// The makings of a period. It passes over some buses and then spans some, and may start before its
// first bus and end after its last. `place` says where its line goes.
pub type DayPeriod {
  passed_over: Few,
  length: Few,
  before: Few,
  after: Few,
  ride: Start,
  pub place: u8,
}

pub type DayPeriods = List<DayPeriod> where it.size <= 4

// Returns periods in time order, for as long as there are buses left for them.
pub fn periods_among(buses: [Int], sketches: [DayPeriod]) -> List<Period> {
  var periods = List<Period>(), next = 0, free_from = 0
  for sketch in sketches {
    if next == buses.size { break }
    first = next + sketch.passed_over % (buses.size - next)
    next = first + 1 + sketch.length % (buses.size - first)
    if first > 0 { free_from = max(free_from, buses[first - 1] + 1) }
    from = max(buses[first] - sketch.before, free_from)
    free_from = min(buses[next - 1] + 1 + sketch.after, buses.get(next) else 2879)
    periods.push(Period { ride: sketch.ride, hours: Hours { from, until: free_from } })
  }

  periods
}

pub fn Day.buses(self) -> List<Int> { @bus.play(@opening.time).route.departures() }
pub fn Day.ferries(self) -> List<Int> { @ferry.play(@opening.time).route.departures() }
pub fn Day.bus_gaps(self) -> Map<Int, Int> { @bus.play(@opening.time).route.gaps() }
pub fn Day.ferry_gaps(self) -> Map<Int, Int> { @ferry.play(@opening.time).route.gaps() }

pub fn Day.transfer(self) -> Transfer {
  bus_to_ferry(
    @bus.play(@opening.time).lines,
    @ferry.play(@opening.time).lines,
    @ride,
    @walk,
    @margin,
    @periods().sorted_by(period => period.ride).map(period => period_line(period)).join("; "),
  )
}

pub fn Day.periods(self) -> List<Period> { periods_among(@buses(), @period_sketches) }

pub fn Day.facts(self) -> Facts {
  Facts(@buses(), @ferries(), @ride, @walk, @margin, @periods())
}

// The makings of some hours. Each end is on a bus, or a minute to either side of it.
pub type DayHours { buses: (u8, u8), nudges: (Nudge, Nudge) }
type Nudge = Int where -1 <= it <= 1

pub fn Day.hours(self, sketch: DayHours) -> Hours {
  buses = @buses()
  one = max(buses[Int(sketch.buses.0) % buses.size] + sketch.nudges.0, 0)
  other = max(buses[Int(sketch.buses.1) % buses.size] + sketch.nudges.1, 0)
  from = min(one, other)
  Hours { from, until: max(max(one, other), from + 1) }
}
