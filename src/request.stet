// What a passenger asks a card for: a connection, a waiting limit and perhaps some hours.
import ./clock { Hours, Minutes, Time }
import ./transfer { Transfer }

// With no hours, it's for the whole day. No Hours could say so, since they'd leave out 47:59.
pub data Request { transfer: Transfer, max_wait: Minutes, hours: Hours? }

pub fn Request.new(take transfer: Transfer, max_wait: Minutes, hours: Hours? = none) -> Request {
  Request { transfer, max_wait, hours }
}

// The time is neither before the hours begin, nor once they're over.
pub spec fn Request.is_in_hours(self, leaves: Int) -> Bool {
  not (@hours is some(part) and (leaves < part.from or leaves >= part.until))
}

// The departure leaves in the hours, and meets the waiting limit.
pub spec fn Request.is_met_by(self, leaves: Int) -> Bool {
  @is_in_hours(leaves) and @transfer.meets_limit(leaves, @max_wait)
}

// Returns all the feeder's departures, in the hours or not.
pub fn Request.departures(self) -> [Time] { @transfer.feeder.schedule.departures }

// Whether the passenger wants to hear about leaving at this time.
pub fn Request.asks_about(self, leaves: Time) -> Bool { @hours?.has(leaves) else true }

// Whether the card should recommend the departure.
pub fn Request.should_take(self, leaves: Time) -> Bool {
  claim result == @is_met_by(leaves)

  @asks_about(leaves) and @transfer.is_good(leaves, @max_wait)
}
