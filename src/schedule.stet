// Works out a route's departures from its first departure and its intervals.
// The spec functions say what the right answers are. Only claims and proofs use them.
import ./clock { Interval, Time, minutes_per_day }

// `vehicle` is what a card calls one departure, such as "bus" or "ferry".
pub data Route { name: Text, vehicle: Text, schedule: Schedule }

// A part of the day. It begins where the one before it ends.
pub data Part { interval: Interval, until: Time }

// Service without a break. With no parts, it's a single departure.
pub data Spell { first: Time, parts: List<Part> = [] }

// Two or more evenly spaced departures. Where the interval changes, one run's last departure is the
// next one's first.
pub data Run { first: Time, last: Time, interval: Interval }

pub type Schedule { pub readonly departures: List<Time>, pub readonly runs: List<Run> }
  // Cards count departures, so they have to be in order and none may be listed twice.
  claim every i in 1..@departures.size { @departures[i - 1] < @departures[i] }

  // A run's interval is really kept, with no departure missing and none in between.
  claim every run in @runs { run.describes(@departures) }

  // Three evenly spaced departures are in one run, however the timetable writes them.
  claim every i in 2..@departures.size {
    if are_even(@departures, i) { is_in_a_run(@runs, @departures[i - 2], @departures[i]) }
  }

// When the spell's last part ends, or its one departure if it has no parts.
pub spec fn Spell.closes(self) -> Int {
  if @parts.size == 0 { @first } else { @parts[@parts.size - 1].until }
}

// The departures from `time` on. Each is followed by the interval of the part that it leaves in.
pub spec fn Spell.departures_from(self, time: Int) -> [Int] {
  decreases max(@closes() - time, 0)

  at = @parts.find_where(part => time < part.until) else return [time]
  next = time + @parts[at].interval
  if next > @closes() { [time] } else { [time] + @departures_from(next) }
}

pub spec fn departures_of(spells: [Spell]) -> [Int] {
  last = spells.last() else return []
  departures_of(spells[..spells.size - 1]) + last.departures_from(last.first)
}

// Each spell ends no earlier than it begins, and before the next one does.
pub spec fn are_in_order(spells: [Spell]) -> Bool {
  (every spell in spells { spell.first <= spell.closes() })
    and every i in 1..spells.size { spells[i - 1].closes() < spells[i].first }
}

pub spec fn Run.describes(self, departures: [Time]) -> Bool {
  @first < @last
    and departures.has(@first)
    and departures.has(@last)
    and every i, time in departures {
      if @first <= time < @last {
        i + 1 < departures.size and departures[i + 1] == time + @interval
      }
    }
}

// The departure at `i` and the two before it are evenly spaced.
pub spec fn are_even(departures: [Time], i: Int) -> Bool {
  2 <= i < departures.size
    and departures[i] - departures[i - 1] == departures[i - 1] - departures[i - 2]
}

pub spec fn is_in_a_run(runs: [Run], from: Int, to: Int) -> Bool {
  any run in runs { run.first <= from and to <= run.last }
}

pub fn Schedule.new(spells: [Spell]) -> Schedule {
  proved require are_in_order(spells)

  claim result.departures == departures_of(spells)

  // Nobody is told of a departure before the service starts, during a break, or after it ends.
  claim every time in result.departures {
    any spell in spells { spell.first <= time <= spell.closes() }
  }

  claim never panics
  claim terminates

  var departures = List<Time>()
  for at, spell in spells {
    // The earlier spells are done, and all their departures come before this one's.
    invariant departures == departures_of(spells[..at])
    invariant every time in departures { at > 0 and time <= spells[at - 1].closes() }

    var time = spell.first
    departures.push(time)
    while spell.interval_after(time) is some(interval) {
      invariant departures.last() == time

      // What's listed before `time`, with what's still to come, is all up to the end of this spell.
      invariant departures[..departures.size - 1] + spell.departures_from(time)
        == departures_of(spells[..at + 1])

      time += interval
      departures.push(time)
    }
  }

  Schedule { runs: runs_in(departures, spells), departures }
}

// The gap before a spell is a break, unless it's the same as a gap beside it.
fn runs_in(departures: [Time], spells: [Spell]) -> List<Run> {
  proved require every i in 1..departures.size { departures[i - 1] < departures[i] }

  claim every run in result { run.describes(departures) }
  claim every i in 2..departures.size {
    if are_even(departures, i) { is_in_a_run(result, departures[i - 2], departures[i]) }
  }

  var runs = List<Run>()
  for at in 1..departures.size {
    invariant every run in runs { run.describes(departures) }

    // If the next gap repeats the one before it, there's a run for it to extend.
    invariant if are_even(departures, at) {
      runs.last() is some(run)
        and run.first <= departures[at - 2]
        and run.last == departures[at - 1]
        and run.interval == departures[at] - departures[at - 1]
    }

    (first, last) = (departures[at - 1], departures[at])
    interval = last - first
    is_repeated = (at >= 2 and departures[at - 2] == first - interval)
      or (at + 1 < departures.size and departures[at + 1] == last + interval)
    if not is_repeated and spells.any(spell => spell.first == last) { continue }

    if edit runs.last() is some(run) and run.last == first and run.interval == interval {
      run.last = last
    } else {
      runs.push(Run { first, last, interval })
    }
  }

  runs
}

// Returns the departures after midnight that a watch would put before the day's first.
pub fn Schedule.night_departures(self) -> List<Time> {
  @departures.filter(time => minutes_per_day <= time < @departures[0] + minutes_per_day)
}

pub fn Run.spans(self, time: Time) -> Bool { @first <= time <= @last }

pub fn Spell.end(self) -> Time { @parts.last()?.until else @first }

// Returns the interval of the part of the day that a departure leaves in, or none if the spell ends
// before another departure is due.
fn Spell.interval_after(self, departure: Time) -> Interval? {
  interval = (try @parts.first_where(part => departure < part.until)).interval
  if departure + interval <= @end() { interval } else { none }
}
