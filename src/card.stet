// A card is a few repeating rules, the exceptions to them, and the last connection of the day.
// Feeder departures are named by their position in the day, since that's how a passenger counts.
import ./clock { Interval, Time }
import ./request { Request }
import ./transfer { Trip }

// More times past the hour than this are no help to the memory.
const max_hour_marks = 4

// From `first` to `last`, take the departures that `pattern` marks, starting it again at its end.
pub data Rule { first: Size, last: Size, pattern: List<Bool> } where pattern.size > 0

pub fn Rule.spans(self, at: Size) -> Bool { @first <= at <= @last }

pub fn Rule.covers(self, at: Size) -> Bool {
  @spans(at) and @pattern[(at - @first) % @pattern.size]
}

// Whether it's shorter to say "any bus" and which departures of the pattern to avoid, than which to
// take. "Any bus" is as much to remember as one departure.
pub fn Rule.is_told_by_avoiding(self) -> Bool {
  avoided = @pattern.count(is_taken => not is_taken)
  taken = @pattern.size - avoided
  avoided > 0 and avoided + 1 < taken
}

// Returns the departures of the first cycle that a passenger is told to take, or else to avoid.
pub fn Rule.named(self) -> List<Size> {
  proved require @first + @pattern.size <= @last + 1

  claim every at in result { @first <= at < @first + @pattern.size }
  claim if @pattern[0] { result.size > 0 }

  is_avoiding = @is_told_by_avoiding()
  var positions = List<Size>()
  for offset, is_taken in @pattern {
    invariant positions.size == @pattern[..offset].count(mark => mark != is_avoiding)

    if is_taken != is_avoiding { positions.push(@first + offset) }
  }

  positions
}

// What a rule's words rely on. It begins and ends within the hours, on good departures that it
// covers, and outlasts its first cycle. If it counts departures, they're evenly spaced, so that
// it's true by the clock too.
pub spec fn Rule.can_be_told(self, request: Request) -> Bool {
  departures = request.transfer.feeder.schedule.departures
  @first + @pattern.size <= @last < departures.size
    and @pattern[0]
    and @covers(@last)
    and request.is_met_by(departures[@first])
    and request.is_met_by(departures[@last])
    and (@pattern.size == 1 or every at in @first..@last {
      departures[at + 1] - departures[at] == departures[@first + 1] - departures[@first]
    })
}

fn Rule.fits(self, request: Request) -> Bool {
  claim result == @can_be_told(request)

  departures = request.departures()
  if not (@first + @pattern.size <= @last < departures.size) { return false }
  [@first, @last].all(at => @covers(at) and request.should_take(departures[at]))
    and (@pattern.size == 1 or is_evenly_spaced(departures[@first..@last + 1]))
}

fn is_evenly_spaced(times: [Time]) -> Bool {
  for at in 2..times.size {
    if times[at] - times[at - 1] != times[1] - times[0] { return false }
  }

  true
}

pub type Card {
  // Its hours limit the advice, but not the last connection or the departures named as missed.
  pub readonly request: Request,
  pub readonly rules: List<Rule>,
  // Departures for which the rules are wrong: good ones that they miss, or bad ones that they
  // cover.
  pub readonly exceptions: List<Size>,
  pub readonly last: Trip?,
  pub readonly missed: List<Time>,
}
  // Following the card gives exactly the departures in its hours that meet the waiting limit.
  claim every at, leaves in @request.transfer.feeder.schedule.departures {
    recommends(@rules, @exceptions, at) == @request.is_met_by(leaves)
  }

  // Each rule can be put into words, and no two are about the same departure.
  claim every rule in @rules { rule.can_be_told(@request) }
  claim every i in 1..@rules.size { @rules[i - 1].last < @rules[i].first }

  claim every at in @exceptions { at < @request.transfer.feeder.schedule.departures.size }
  claim every at in @exceptions {
    @request.is_in_hours(@request.transfer.feeder.schedule.departures[at])
  }
  claim every i in 1..@exceptions.size { @exceptions[i - 1] < @exceptions[i] }

  // Every card has the last connection that works, whatever its rules, its limit and its hours.
  claim @request.transfer.ends_with(@last)

  // Any departure before that either connects or is named as missed, and never both.
  claim @request.transfer.warns_of(@missed, @last)

fn recommends(rules: [Rule], exceptions: [Size], at: Size) -> Bool {
  rules.any(rule => rule.covers(at)) != exceptions.has(at)
}

// Any rules will do. One that can't be told, or that overlaps an earlier one, is left out, and the
// exceptions make up for whatever the rest get wrong. Poor rules only make a card longer.
pub fn Card.new(take request: Request, proposed: [Rule]) -> Card {
  claim result.request == request

  rules = rules_that_fit(request, proposed)
  departures = request.departures()
  var exceptions = List<Size>()
  for at, leaves in departures {
    invariant every exception in exceptions { exception < at }

    // The card is already right about each earlier departure.
    invariant every done in 0..at {
      recommends(rules, exceptions, done) == request.is_met_by(departures[done])
    }

    if rules.any(rule => rule.covers(at)) != request.should_take(leaves) { exceptions.push(at) }
  }

  last = request.transfer.last_trip()
  missed = request.transfer.missed_before(last)
  Card { request, rules, exceptions, last, missed }
}

fn rules_that_fit(request: Request, proposed: [Rule]) -> List<Rule> {
  claim every rule in result { rule.can_be_told(request) }
  claim every i in 1..result.size { result[i - 1].last < result[i].first }

  var rules = List<Rule>()
  for rule in proposed {
    overlaps = rules.last() is some(earlier) and rule.first <= earlier.last
    if not overlaps and rule.fits(request) { rules.push(rule) }
  }

  rules
}

// Follows the card's rules and exceptions, and returns each trip that they recommend.
pub fn Card.expand(self) -> List<Trip> {
  // Nobody is sent on a trip that they could miss, or that keeps them waiting too long.
  claim every trip in result {
    @request.transfer.offers(trip) and trip.wait <= @request.max_wait
  }

  // That holds if the ride takes as long as any period that they leave in says.
  claim every trip in result {
    every period in @request.transfer.periods {
      if period.hours.from <= trip.leaves < period.hours.until {
        trip.leaves + period.ride + @request.transfer.walk + @request.transfer.margin
          <= trip.catches
      }
    }
  }

  // Nobody is told to leave before the card's hours, or once they're over.
  claim if @request.hours is some(part) {
    every trip in result { part.from <= trip.leaves < part.until }
  }

  // A card never recommends a departure that it warns of.
  claim every trip in result { not @missed.has(trip.leaves) }

  // The trips are in order, and none is listed twice.
  claim every i in 1..result.size { result[i - 1].leaves < result[i].leaves }

  // No good departure in the hours is left out.
  claim every leaves in @request.transfer.feeder.schedule.departures {
    if @request.is_met_by(leaves) {
      any trip in result { trip.leaves == leaves }
    }
  }

  claim never panics

  var trips = List<Trip>()
  departures = @request.departures()
  for at, leaves in departures {
    invariant every trip in trips { at > 0 and trip.leaves <= departures[at - 1] }

    if recommends(@rules, @exceptions, at) {
      trips.push(
        @request.transfer.trip(leaves) else panic("a card only recommends workable departures")
      )
    }
  }

  trips
}

// Returns when the departure at this position leaves.
pub fn Card.leaves(self, at: Size) -> Time {
  proved require at < @request.transfer.feeder.schedule.departures.size

  @request.departures()[at]
}

// Returns the minutes after which the rule's pattern starts again.
pub fn Card.cycle_minutes(self, rule: Rule) -> Interval {
  proved require @rules.has(rule)

  @leaves(rule.first + rule.pattern.size) - @leaves(rule.first)
}

// Returns the minutes past the hour to leave at, or else to avoid, if they'd help a passenger.
pub fn Card.hour_marks(self, rule: Rule) -> List<Int> {
  proved require @rules.has(rule)

  // Nobody is told to leave at a minute that's always bad, or to avoid one that's always good.
  claim every minute in result {
    any time in @request.transfer.feeder.schedule.departures[rule.first..rule.last + 1] {
      time % 60 == minute
        and @request.transfer.meets_limit(time, @request.max_wait) != rule.is_told_by_avoiding()
    }
  }

  cycle = @cycle_minutes(rule)
  named = rule.named()
  span = @leaves(rule.last) - @leaves(rule.first)
  if 60 % cycle != 0 or named.size * (60 / cycle) > max_hour_marks or span < 60 { return [] }

  marks =
    named.flat_map(at => List.filled_by(60 / cycle, turn => (@leaves(at) + turn * cycle) % 60))
  if marks.all(minute => @is_ever_right(rule, minute)) { marks.sorted() } else { [] }
}

// A rule may only nearly repeat, so each of its departures at some minute can be an exception.
fn Card.is_ever_right(self, rule: Rule, minute: Int) -> Bool {
  proved require @rules.has(rule)

  @request.departures()[rule.first..rule.last + 1].any(
    time => time % 60 == minute
      and @request.transfer.is_good(time, @request.max_wait) != rule.is_told_by_avoiding()
  )
}
