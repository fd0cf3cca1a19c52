// Finds the cycles in which a transfer's waits repeat.
import ./clock { Interval, Time }
import ./schedule { Run }
import ./transfer { Transfer }

// Returns how many feeder departures go by before the two routes are in the same step again.
pub fn length(feeder: Interval, onward: Interval) -> Interval {
  claim (result * feeder) % onward == 0
  claim every sooner in 1..result { (sooner * feeder) % onward != 0 }

  var count: Interval = 1
  while (count * feeder) % onward != 0 {
    invariant count <= onward
    invariant every sooner in 1..count { (sooner * feeder) % onward != 0 }

    count += 1
  }

  count
}

pub type Service =
  | steady(feeder: Run, onward: Run)
  | irregular  // One of the routes isn't keeping to an interval, as before its first departure.
  | too_late   // No onward departure can be caught.

// Consecutive feeder departures that meet the same service on both routes.
pub data Stretch { service: Service, departures: List<Time> }

// Divides the feeder's day wherever either route's frequency changes.
pub fn stretches(transfer: Transfer) -> List<Stretch> {
  transfer.feeder.schedule.departures
    .chunks_by(leaves => service_at(transfer, leaves))
    .map(departures => Stretch { service: service_at(transfer, departures[0]), departures })
}

fn service_at(transfer: Transfer, leaves: Time) -> Service {
  trip = transfer.trip(leaves) else return :too_late
  feeder = transfer.feeder.schedule.runs.last_where(run => run.spans(leaves)) else return :irregular

  // A passenger who is a whole interval early for a run's first departure isn't in its pattern yet.
  spare = trip.wait - transfer.margin
  onward = transfer.onward.schedule.runs.first_where(
    run => run.spans(trip.catches) and spare < run.interval
  ) else return :irregular
  :steady(feeder, onward)
}
