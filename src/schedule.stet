// Works out a route's departures from its first departure and its intervals.
import ./clock { Interval, Time }

// `vehicle` is what a card calls one departure, such as "bus" or "ferry".
pub data Route { name: Text, vehicle: Text, schedule: Schedule }

// A part of the day. It begins where the one before it ends.
pub data Part { interval: Interval, until: Time }

// Service without a break. With no parts, it's a single departure.
pub data Spell { first: Time, parts: List<Part> = [] }

// Two or more evenly spaced departures. Where the interval changes, one run's last departure is the
// next one's first.
pub data Run { first: Time, last: Time, interval: Interval }

pub type Schedule { pub readonly departures: List<Time> = [], pub readonly runs: List<Run> = [] }
  // Cards count departures, so they have to be in order and none may be listed twice.
  claim every i in 1..@departures.size { @departures[i - 1] < @departures[i] }

// Each spell has to begin after the one before it has ended.
pub fn Schedule.new(spells: [Spell]) -> Schedule {
  var schedule = Schedule {}
  for spell in spells {
    var time = spell.first
    schedule.add(time)
    while spell.interval_after(time) is some(interval) {
      schedule.extend_runs(Run { first: time, last: time + interval, interval })
      time += interval
      schedule.add(time)
    }
  }

  schedule
}

fn Schedule.add(edit self, time: Time) {
  require @departures.is_empty() or @departures[@departures.size - 1] < time

  @departures.push(time)
}

fn Schedule.extend_runs(edit self, step: Run) {
  if edit @runs.last() is some(run) and run.last == step.first and run.interval == step.interval {
    run.last = step.last
  } else {
    @runs.push(step)
  }
}

pub fn Run.spans(self, time: Time) -> Bool { @first <= time <= @last }

pub fn Spell.end(self) -> Time { @parts.last()?.until else @first }

// Returns the interval of the part of the day that a departure leaves in, or none if the spell ends
// before another departure is due.
fn Spell.interval_after(self, departure: Time) -> Interval? {
  interval = (try @parts.first_where(part => departure < part.until)).interval
  if departure + interval <= @end() { interval } else { none }
}
