// Finds the cycles in which a transfer's waits repeat.
part proofs/cycle

import ./clock { Interval, Minutes, Time }
import ./schedule { Run, Schedule, are_even }
import ./transfer { Transfer, Trip }

// The length of a cycle in departures, and not in minutes. At most one leaves each minute.
pub type Stride = Int where 1 <= it <= clock.last_minute

// Returns how many feeder departures go by before the two routes are in the same step again.
pub fn length(feeder: Interval, onward: Interval) -> Stride {
  claim (result * feeder) % onward == 0
  claim every sooner in 1..result { (sooner * feeder) % onward != 0 }

  var count: Stride = 1
  while (count * feeder) % onward != 0 {
    invariant count <= onward
    invariant every sooner in 1..count { (sooner * feeder) % onward != 0 }

    count += 1
  }

  count
}

pub type Service =
  | steady(feeder: Run, onward: Run, ride: Minutes)
  // One of the routes isn't keeping to an interval, as before its first departure.
  | irregular(ride: Minutes)
  | too_late  // No onward departure can be caught.

pub fn Service.ride(self) -> Minutes? {
  match self {
    :steady(_, _, ride) | :irregular(ride) => ride
    :too_late => none
  }
}

// Consecutive feeder departures that meet the same service on both routes.
pub data Stretch { service: Service, departures: List<Time>, waits: List<Minutes> }
  where departures.size > 0

// Each departure has its true ride and wait, unless the stretch is too late, and then none of them
// works.
pub spec fn Stretch.is_true_of(self, transfer: Transfer) -> Bool {
  opaque
  if @service is :too_late {
    every leaves in @departures { not transfer.is_workable(leaves) }
  } else {
    @waits.size == @departures.size
      and (every leaves in @departures { @service.ride() == transfer.ride_in_force(leaves) })
      and every i, leaves in @departures { transfer.is_true_wait(leaves, @waits[i]) }
  }
}

// Departures are `gap` minutes apart, and two have the same wait just when they're a whole number
// of cycles apart.
pub spec fn Stretch.has_cycle(self, count: Stride, gap: Interval) -> Bool {
  opaque
  @waits.size == @departures.size and every j in 0..@departures.size {
    every i in 0..j {
      @departures[j] - @departures[i] == (j - i) * gap
        and (@waits[i] == @waits[j]) == ((j - i) % count == 0)
    }
  }
}

// The passenger leaves on one of three evenly spaced departures, and is ready for the onward route
// in a gap between three of its own.
pub spec fn meets_even_service(transfer: Transfer, leaves: Int) -> Bool {
  (feeder, onward) = (transfer.feeder.schedule.departures, transfer.onward.schedule.departures)
  ready = leaves + transfer.ride_in_force(leaves) + transfer.walk + transfer.margin
  (any i in 2..feeder.size { are_even(feeder, i) and feeder[i - 2] <= leaves <= feeder[i] })
    and any i in 2..onward.size { are_even(onward, i) and onward[i - 2] < ready <= onward[i] }
}

// Divides the feeder's day wherever either route's frequency changes, or the ride does.
pub fn stretches(transfer: Transfer) -> List<Stretch> {
  claim result.flat_map(stretch => stretch.departures) == transfer.feeder.schedule.departures
  claim every stretch in result { stretch.is_true_of(transfer) }

  // The waits really do repeat after the cycle, and no sooner.
  claim every stretch in result {
    if stretch.service is :steady(feeder, onward, _) {
      stretch.has_cycle(length(feeder.interval, onward.interval), feeder.interval)
    }
  }

  // A cycle is found wherever both routes keep an interval.
  claim every stretch in result {
    every leaves in stretch.departures {
      if meets_even_service(transfer, leaves) { stretch.service is :steady(_, _, _) }
    }
  }

  chunks = transfer.feeder.schedule.departures.chunks_by(leaves => service_at(transfer, leaves))
  var found = List<Stretch>()
  for departures in chunks { found.push(stretch_of(transfer, departures)) }

  proof rejoined(found, chunks)
  found
}

fn stretch_of(transfer: Transfer, departures: [Time]) -> Stretch {
  proved require departures.size > 0
  proved require every leaves in departures {
    service_at(transfer, leaves) == service_at(transfer, departures[0])
  }

  proved require are_consecutive(departures, transfer.feeder.schedule.departures)

  claim result.departures == departures and result.is_true_of(transfer)
  claim result.service == service_at(transfer, departures[0])
  claim if result.service is :steady(feeder, onward, _) {
    result.has_cycle(length(feeder.interval, onward.interval), feeder.interval)
  }

  waits = departures.filter_map(leaves => transfer.trip(leaves)?.wait)
  stretch = Stretch { service: service_at(transfer, departures[0]), departures, waits }
  proof if stretch.service is :steady(feeder, onward, _) {
    steady_stretch(transfer, stretch, feeder, onward)
  }

  stretch
}

fn service_at(transfer: Transfer, leaves: Time) -> Service {
  claim (result is :too_late) == not transfer.is_workable(leaves)
  claim result is :too_late or result.ride() == transfer.ride_in_force(leaves)
  claim if meets_even_service(transfer, leaves) { result is :steady(_, _, _) }
  claim if result is :steady(feeder, onward, _) {
    transfer.trip(leaves) is some(trip) and keeps_to(transfer, feeder, onward, trip)
  }

  trip = transfer.trip(leaves) else return :too_late
  ride = transfer.ride_at(leaves)
  feeder =
    transfer.feeder.schedule.runs.last_where(run => run.spans(leaves)) else return :irregular(ride)

  // A passenger who is a whole interval early for a run's first departure isn't in its pattern yet.
  spare = trip.wait - transfer.margin
  onward = transfer.onward.schedule.runs.first_where(
    run => run.spans(trip.catches) and spare < run.interval
  ) else return :irregular(ride)
  :steady(feeder, onward, ride)
}
