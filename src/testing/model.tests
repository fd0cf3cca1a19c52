// Works out a day's answers the slow way. It borrows the program's types, but none of its code.
import /src/clock { Hours }
import /src/transfer { Period, Transfer }
import ./samples { usual_margin, usual_ride, usual_walk }

// A route that's watched a minute at a time. Its next departure is `due`.
pub type Watched {
  pub readonly now: Int,
  pub readonly due: Int,
  gone: List<Int> = [],
  fresh_starts: List<Int> = [],
}

pub fn Watched.new(first: Int) -> Watched { Watched { now: first, due: first } }

// Whether the next part of the day would be long enough for a departure, and yet get none.
pub fn Watched.would_lose(self, interval: Int, until: Int) -> Bool {
  @now + interval <= until <= @due
}

pub fn Watched.run(edit self, interval: Int, until: Int) {
  while @now < until {
    if @now == @due {
      @gone.push(@now)
      @due += interval
    }

    @now += 1
  }
}

pub fn Watched.start_afresh(edit self, time: Int) {
  @gone = @departures()
  @now = time
  @due = time
  @fresh_starts.push(time)
}

// Returns the route's departures, if its service ends now.
pub fn Watched.departures(self) -> List<Int> {
  if @now == @due { @gone + [@now] } else { @gone }
}

// Returns the minutes from each departure to the next, unless there's a break between them. A gap
// that's the same as one beside it is no break.
pub fn Watched.gaps(self) -> Map<Int, Int> {
  departures = @departures()
  var found = Map<Int, Int>()
  for at in 1..departures.size {
    (before, after) = (departures[at - 1], departures[at])
    gap = after - before
    is_repeated = departures.get(at - 2) == before - gap or departures.get(at + 1) == after + gap
    if is_repeated or not @fresh_starts.has(after) { found[before] = gap }
  }

  found
}

// What a page about a connection has to agree with.
pub data Facts {
  buses: List<Int>,
  ferries: List<Int>,
  rides: List<Int>,  // The ride for a bus that leaves at each minute of the day.
  walk: Int,
  margin: Int,
  waits: Map<Int, Int>,  // The wait after each bus that connects with a ferry.
}

pub fn Facts.new(
  buses: [Int],
  ferries: [Int],
  ride: Int = usual_ride,
  walk: Int = usual_walk,
  margin: Int = usual_margin,
  periods: [Period] = [],
) -> Facts {
  var rides = List.filled(48 * 60, ride)
  for period in periods {
    for minute in period.hours.from..period.hours.until { rides[minute] = period.ride }
  }

  var waits = Map<Int, Int>()
  for bus in buses {
    spare = ferries.map(ferry => ferry - bus - rides[bus] - walk)
    if spare.filter(minutes => minutes >= margin).min() is some(wait) { waits[bus] = wait }
  }

  Facts { buses, ferries, rides, walk, margin, waits }
}

// Takes only the departures from the transfer, which has to have the usual minutes.
pub fn Facts.for_routes_of(transfer: Transfer, periods: [Period] = []) -> Facts {
  buses = transfer.feeder.schedule.departures.map(time => Int(time))
  ferries = transfer.onward.schedule.departures.map(time => Int(time))
  Facts(buses, ferries, periods: periods)
}

pub fn Facts.buses_in(self, hours: Hours?) -> List<Int> {
  part = hours else return @buses
  @buses.filter(bus => part.from <= bus < part.until)
}

// Returns the buses that a card should recommend.
pub fn Facts.good(self, max_wait: Int, hours: Hours? = none) -> List<Int> {
  @buses_in(hours).filter(bus => @waits.get(bus) is some(wait) and wait <= max_wait)
}

pub fn Facts.ferry_for(self, bus: Int) -> Int { bus + @rides[bus] + @walk + @waits[bus] }
