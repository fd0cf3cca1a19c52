// A card is a few repeating rules, the exceptions to them, and the last connection of the day.
// Feeder departures are named by their position in the day, since that's how a passenger counts.
import ./clock { Minutes }
import ./transfer { Transfer, Trip }

// From `first` to `last`, take the departures that `pattern` marks, starting it again at its end.
pub data Rule { first: Size, last: Size, pattern: List<Bool> } where pattern.size > 0

pub fn Rule.spans(self, at: Size) -> Bool { @first <= at <= @last }

pub fn Rule.covers(self, at: Size) -> Bool {
  @spans(at) and @pattern[(at - @first) % @pattern.size]
}

// Whether it's shorter to say which departures of the pattern to avoid than which to take.
pub fn Rule.is_told_by_gaps(self) -> Bool {
  gaps = @pattern.count(is_taken => not is_taken)
  gaps > 0 and @pattern.size - gaps > gaps + 1
}

// Returns the departures of the first cycle that a passenger is told to take, or else to avoid.
pub fn Rule.named(self) -> List<Size> {
  by_gaps = @is_told_by_gaps()
  var positions = List<Size>()
  for offset, is_taken in @pattern {
    if is_taken != by_gaps { positions.push(@first + offset) }
  }

  positions
}

pub type Card {
  pub readonly transfer: Transfer,
  pub readonly max_wait: Minutes,
  pub readonly rules: List<Rule>,
  // Departures for which the rules are wrong: good ones that they miss, or bad ones that they
  // cover.
  pub readonly exceptions: List<Size>,
  pub readonly last: Trip?,
}
  // Following the card gives exactly the departures that meet the waiting limit.
  claim every at in 0..@transfer.feeder.schedule.departures.size {
    recommends(@rules, @exceptions, at)
      == @transfer.meets_limit(@transfer.feeder.schedule.departures[at], @max_wait)
  }

  // Every card has the last connection that works, whatever its rules and its limit.
  claim @transfer.ends_with(@last)

fn recommends(rules: [Rule], exceptions: [Size], at: Size) -> Bool {
  rules.any(rule => rule.covers(at)) != exceptions.has(at)
}

// Any rules will do, since the exceptions make up for whatever they get wrong. Poor rules only make
// a card longer.
pub fn Card.new(transfer: Transfer, max_wait: Minutes, rules: [Rule]) -> Card {
  claim result.transfer == transfer and result.max_wait == max_wait
  claim result.last == transfer.last_trip()

  departures = transfer.feeder.schedule.departures
  var exceptions = List<Size>()
  for at, leaves in departures {
    invariant every exception in exceptions { exception < at }

    // The card is already right about each earlier departure.
    invariant every done in 0..at {
      recommends(rules, exceptions, done) == transfer.meets_limit(departures[done], max_wait)
    }

    if rules.any(rule => rule.covers(at)) != transfer.is_good(leaves, max_wait) {
      exceptions.push(at)
    }
  }

  Card { transfer, max_wait, rules, exceptions, last: transfer.last_trip() }
}

// Follows the card's rules and exceptions, and returns each trip that they recommend.
pub fn Card.expand(self) -> List<Trip> {
  // Nobody is sent on a trip that they could miss, or that keeps them waiting too long.
  claim every trip in result { @transfer.offers(trip) and trip.wait <= @max_wait }

  // The trips are in order, and none is listed twice.
  claim every i in 1..result.size { result[i - 1].leaves < result[i].leaves }

  // No good departure is left out.
  claim every leaves in @transfer.feeder.schedule.departures {
    if @transfer.meets_limit(leaves, @max_wait) {
      any trip in result { trip.leaves == leaves }
    }
  }

  claim never panics

  var trips = List<Trip>()
  departures = @transfer.feeder.schedule.departures
  for at, leaves in departures {
    invariant every trip in trips { at > 0 and trip.leaves <= departures[at - 1] }

    if recommends(@rules, @exceptions, at) {
      trips.push(@transfer.trip(leaves) else panic("a card only recommends workable departures"))
    }
  }

  trips
}
