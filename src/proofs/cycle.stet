// Why the waits of a steady stretch repeat at its cycle, and no sooner.
part of cycle

spec fn are_consecutive(some_of: [Time], all: [Time]) -> Bool {
  any start in 0..=all.size - some_of.size { some_of == all[start..start + some_of.size] }
}

// Within a run, the time between two departures is the interval for each step between them.
proof fn evenly_spaced(schedule: Schedule, run: Run, i: Int, j: Int) {
  require schedule.runs.has(run), 0 <= i <= j < schedule.departures.size
  require run.spans(schedule.departures[i]), run.spans(schedule.departures[j])
  decreases j - i

  claim schedule.departures[j] - schedule.departures[i] == (j - i) * run.interval

  if i < j { evenly_spaced(schedule, run, i, j - 1) }
}

proof fn out_of_step_sooner(feeder: Interval, onward: Interval, steps: Int) {
  require 0 < steps < length(feeder, onward)

  claim (steps * feeder) % onward != 0
}

// The routes are in the same step after each whole cycle, and at no other time.
proof fn in_step_at_whole_cycles(feeder: Interval, onward: Interval, steps: Int) {
  require steps >= 0

  claim ((steps * feeder) % onward == 0) == (steps % length(feeder, onward) == 0)

  count = length(feeder, onward)
  laps = count * feeder / onward
  rest = steps % count

  // The whole cycles take a whole number of onward intervals, so only the rest matters.
  prove steps * feeder == rest * feeder + ((steps / count) * laps) * onward
  if rest > 0 { out_of_step_sooner(feeder, onward, rest) }
}

// Two passengers who have the same ride, and are in the same onward run's pattern, wait equally
// long just when they leave a whole number of its intervals apart.
proof fn equal_waits(transfer: Transfer, onward: Run, a: Trip, b: Trip) {
  require transfer.onward.schedule.runs.has(onward), a.leaves <= b.leaves
  require transfer.ride_in_force(a.leaves) == transfer.ride_in_force(b.leaves)
  require transfer.is_safe(a), onward.spans(a.catches), a.wait - transfer.margin < onward.interval
  require transfer.is_safe(b), onward.spans(b.catches), b.wait - transfer.margin < onward.interval

  claim (a.wait == b.wait) == ((b.leaves - a.leaves) % onward.interval == 0)

  schedule = transfer.onward.schedule
  i = schedule.departures.find(a.catches) else return
  j = schedule.departures.find(b.catches) else return
  evenly_spaced(schedule, onward, min(i, j), max(i, j))

  // Both waits are less than an interval over the margin, so their difference is the remainder.
  prove b.leaves - a.leaves == (j - i) * onward.interval + a.wait - b.wait
}

// Two departures of the day that meet the same steady service.
proof fn steady_pair(
  transfer: Transfer,
  feeder: Run,
  onward: Run,
  i: Int,
  j: Int,
  a: Trip,
  b: Trip,
) {
  require 0 <= i < j < transfer.feeder.schedule.departures.size
  require a.leaves == transfer.feeder.schedule.departures[i], keeps_to(transfer, feeder, onward, a)
  require b.leaves == transfer.feeder.schedule.departures[j], keeps_to(transfer, feeder, onward, b)
  require transfer.ride_in_force(a.leaves) == transfer.ride_in_force(b.leaves)

  claim b.leaves - a.leaves == (j - i) * feeder.interval
  claim (a.wait == b.wait) == ((j - i) % length(feeder.interval, onward.interval) == 0)

  evenly_spaced(transfer.feeder.schedule, feeder, i, j)
  equal_waits(transfer, onward, a, b)
  in_step_at_whole_cycles(feeder.interval, onward.interval, j - i)
}

// The trip is within both runs, and isn't a whole interval early for its onward departure.
spec fn keeps_to(transfer: Transfer, feeder: Run, onward: Run, trip: Trip) -> Bool {
  transfer.feeder.schedule.runs.has(feeder)
    and feeder.spans(trip.leaves)
    and transfer.onward.schedule.runs.has(onward)
    and onward.spans(trip.catches)
    and transfer.is_safe(trip)
    and trip.wait - transfer.margin < onward.interval
}

proof fn steady_stretch(transfer: Transfer, stretch: Stretch, feeder: Run, onward: Run) {
  require are_consecutive(stretch.departures, transfer.feeder.schedule.departures)
  require stretch.waits.size == stretch.departures.size
  require every leaves in stretch.departures {
    stretch.service.ride() == transfer.ride_in_force(leaves)
  }

  require every i, leaves in stretch.departures {
    transfer.trip(leaves) is some(trip)
      and trip.wait == stretch.waits[i]
      and keeps_to(transfer, feeder, onward, trip)
  }

  claim stretch.has_cycle(length(feeder.interval, onward.interval), feeder.interval)

  first = stretch.departures.first() else return
  start = transfer.feeder.schedule.departures.find(first) else return
  prove every j in 0..stretch.departures.size {
    every i in 0..j {
      stretch.departures[j] - stretch.departures[i] == (j - i) * feeder.interval
        and (stretch.waits[i] == stretch.waits[j])
          == ((j - i) % length(feeder.interval, onward.interval) == 0)
    }
  } by {
    if transfer.trip(stretch.departures[i]) is some(a)
        and transfer.trip(stretch.departures[j]) is some(b) {
      steady_pair(transfer, feeder, onward, start + i, start + j, a, b)
    }
  }
}

proof fn rejoined(found: [Stretch], chunks: [[Time]]) {
  require found.size == chunks.size, every i, stretch in found { stretch.departures == chunks[i] }

  claim found.flat_map(stretch => stretch.departures) == chunks.flat_map(chunk => chunk)

  if found.size > 0 { rejoined(found[..found.size - 1], chunks[..chunks.size - 1]) }
}
