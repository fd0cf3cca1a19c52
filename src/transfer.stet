// Works out which onward departure a passenger catches, and how long they wait for it.
// The spec functions say what the right answers are. Only claims and proofs use them.
import ./clock { Hours, Minutes, Time }
import ./schedule { Route }

// Feeder departures that leave in these hours take this ride.
pub data Period { ride: Minutes, hours: Hours }

// A passenger rides the feeder, walks to the onward route's stop, and has to be there at least
// `margin` minutes early.
pub type Transfer {
  pub readonly feeder: Route,
  pub readonly onward: Route,
  pub readonly ride: Minutes,  // The plain ride, for departures that are in no period.
  pub readonly periods: List<Period>,
  pub readonly walk: Minutes,
  pub readonly margin: Minutes,
}
  claim are_sound(@periods, @feeder.schedule.departures)

// Each period has a departure, and no two overlap. They may be in any order.
pub spec fn are_sound(periods: [Period], departures: [Time]) -> Bool {
  (every period in periods {
    any leaves in departures { period.hours.from <= leaves < period.hours.until }
  })
    and every j in 0..periods.size {
      every i in 0..j {
        periods[i].hours.until <= periods[j].hours.from
          or periods[j].hours.until <= periods[i].hours.from
      }
    }
}

pub fn Transfer.new(
  feeder: Route,
  onward: Route,
  ride: Minutes,
  periods: [Period],
  walk: Minutes,
  margin: Minutes,
) -> Transfer {
  proved require are_sound(periods, feeder.schedule.departures)

  Transfer { feeder, onward, ride, periods, walk, margin }
}

// `wait` runs from the end of the walk to the onward departure, so it includes the margin.
pub data Trip { leaves: Time, catches: Time, wait: Minutes }

pub fn Transfer.title(self) -> Text { "{@feeder.name} to {@onward.name}" }

// The ride of the period that the departure leaves in, or else the plain one.
pub spec fn Transfer.ride_in_force(self, leaves: Int) -> Int {
  @periods.first_where(period => period.hours.from <= leaves < period.hours.until)?.ride else @ride
}

// The minutes from the end of the walk to an onward departure, which may have gone already.
pub spec fn Transfer.time_to_spare(self, leaves: Int, catches: Int) -> Int {
  catches - (leaves + @ride_in_force(leaves) + @walk)
}

// Some onward departure leaves the margin, however long the wait.
pub spec fn Transfer.is_workable(self, leaves: Int) -> Bool {
  any catches in @onward.schedule.departures { @time_to_spare(leaves, catches) >= @margin }
}

// Some onward departure leaves the margin, and is within the waiting limit.
pub spec fn Transfer.meets_limit(self, leaves: Int, max_wait: Int) -> Bool {
  any catches in @onward.schedule.departures {
    @margin <= @time_to_spare(leaves, catches) <= max_wait
  }
}

// The trip is to a real departure, leaves the whole walk and margin, and states its true wait.
pub spec fn Transfer.is_safe(self, trip: Trip) -> Bool {
  @onward.schedule.departures.has(trip.catches)
    and trip.leaves + @ride_in_force(trip.leaves) + @walk + @margin <= trip.catches
    and trip.wait == @time_to_spare(trip.leaves, trip.catches)
}

// The passenger doesn't let a departure go by that they could have caught safely.
pub spec fn Transfer.is_earliest(self, trip: Trip) -> Bool {
  every other in @onward.schedule.departures {
    if @time_to_spare(trip.leaves, other) >= @margin { trip.catches <= other }
  }
}

// The wait runs to a real departure, which is the earliest that leaves the margin.
pub spec fn Transfer.is_true_wait(self, leaves: Int, wait: Int) -> Bool {
  wait >= @margin
    and (any catches in @onward.schedule.departures { @time_to_spare(leaves, catches) == wait })
    and not @meets_limit(leaves, wait - 1)
}

// A trip that a passenger may be told to make.
pub spec fn Transfer.offers(self, trip: Trip) -> Bool {
  @feeder.schedule.departures.has(trip.leaves) and @is_safe(trip) and @is_earliest(trip)
}

// No later departure works than this trip's, and there's only no trip if none works at all.
pub spec fn Transfer.ends_with(self, last: Trip?) -> Bool {
  (if last is some(trip) { @offers(trip) }) and every leaves in @feeder.schedule.departures {
    if @is_workable(leaves) { last is some(trip) and leaves <= trip.leaves }
  }
}

// Just those departures are named, in order, that leave before the last connection and don't work.
pub spec fn Transfer.warns_of(self, missed: [Time], last: Trip?) -> Bool {
  departures = @feeder.schedule.departures
  (every leaves in missed { departures.has(leaves) })
    and (every i in 1..missed.size { missed[i - 1] < missed[i] })
    and every leaves in departures {
      missed.has(leaves)
        == (last is some(trip) and leaves < trip.leaves and not @is_workable(leaves))
    }
}

// A ride goes by when the departure leaves, even if its period ends on the way.
pub fn Transfer.ride_at(self, leaves: Time) -> Minutes {
  claim result == @ride_in_force(leaves)
  claim every period in @periods {
    if period.hours.from <= leaves < period.hours.until { result == period.ride }
  }

  claim result == @ride
    or any period in @periods { period.hours.from <= leaves < period.hours.until }

  @periods.first_where(period => period.hours.has(leaves))?.ride else @ride
}

fn Transfer.at_stop(self, leaves: Time) -> Int { leaves + @ride_at(leaves) + @walk }

// Returns the trip to the earliest onward departure that can be caught safely.
pub fn Transfer.trip(self, leaves: Time) -> Trip? {
  claim (result is not none) == @is_workable(leaves)
  claim if result is some(trip) {
    trip.leaves == leaves and @is_safe(trip) and @is_earliest(trip)
  }

  claim if result is some(trip) { @is_true_wait(leaves, trip.wait) }

  at_stop = @at_stop(leaves)
  catches = try @onward.schedule.departures.first_where(time => time >= at_stop + @margin)
  Trip { leaves, catches, wait: catches - at_stop }
}

pub fn Transfer.is_good(self, leaves: Time, max_wait: Minutes) -> Bool {
  claim result == @meets_limit(leaves, max_wait)

  @trip(leaves) is some(trip) and trip.wait <= max_wait
}

// Returns the last workable connection of the day, however long its wait.
pub fn Transfer.last_trip(self) -> Trip? {
  claim @ends_with(result)

  @trip(try @feeder.schedule.departures.last_where(leaves => @trip(leaves) is not none))
}

// Returns the departures that leave before the last connection, but whose rides are too slow.
pub fn Transfer.missed_before(self, last: Trip?) -> List<Time> {
  claim @warns_of(result, last)

  trip = last else return []
  @feeder.schedule.departures.filter(leaves => leaves < trip.leaves and not @connects(leaves))
}

fn Transfer.connects(self, leaves: Time) -> Bool {
  claim result == @is_workable(leaves)

  @onward.schedule.departures.last() is some(latest) and latest >= @at_stop(leaves) + @margin
}
