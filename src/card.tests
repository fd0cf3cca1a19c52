import ./clock { Hours, Minutes }
import ./testing/days { Day, DayHours }
import ./testing/model { Facts }
import ./testing/samples { bus_to_ferry }
import ./testing/sketches { Sketch, sketched_rules }

// The waits go 12, 2, 22, and the ferry that the 1:10 would catch doesn't run.
fn with_a_gap(max_wait: Minutes, hours: Hours? = none) -> Request {
  transfer = bus_to_ferry("first 0:00; every 10 until 2:00", "first 0:30; then 1:00; then 2:00")
  Request(transfer, max_wait, hours)
}

test "the exceptions are the departures that the rules get wrong" {
  every_third = Rule { first: 4, last: 10, pattern: [true, false, false] }
  card = Card(with_a_gap(5), [every_third])
  expect card.exceptions == [1, 7]
  expect card.expand().map(trip => trip.leaves) == [10, 40, 100]
}

test "a rule that couldn't be put into words is left out" {
  rule = each(
    Rule { first: 4, last: 13, pattern: [true, false, false] },  // It runs past the last bus.
    Rule { first: 4, last: 12, pattern: [true] },  // Its last bus reaches no ferry.
    Rule { first: 4, last: 7, pattern: [true, false, false] },  // Its last bus has a long wait.
    Rule { first: 0, last: 4, pattern: [true] },  // So does its first.
    Rule { first: 1, last: 4, pattern: [true, false] },  // It doesn't cover its last bus.
    Rule { first: 1, last: 4, pattern: [false, true] },  // It doesn't cover its first.
    Rule { first: 1, last: 4, pattern: [true, false, false, true] },  // It never repeats.
    Rule { first: 4, last: 1, pattern: [true] },
  )

  card = Card(with_a_gap(5), [rule])
  expect card.rules.is_empty() and card.exceptions == [1, 4, 10]
}

test "a rule that overlaps an earlier one is left out" {
  earlier = Rule { first: 1, last: 4, pattern: [true, false, false] }
  expect Card(with_a_gap(5), [earlier, Rule { ..earlier, first: 4, last: 10 }]).rules == [earlier]
}

test "only \"any bus\" is kept across a change in the bus's frequency" {
  transfer = bus_to_ferry(
    "first 0:00; every 10 until 0:30; every 20 until 0:50",
    "first 0:20; every 10 until 2:00",
  )
  any_bus = Rule { first: 0, last: 4, pattern: [true] }
  expect Card(Request(transfer, 5), [any_bus]).rules == [any_bus]
  expect Card(Request(transfer, 5), [Rule { ..any_bus, pattern: [true, false] }]).rules.is_empty()
}

test "a wait of exactly the limit is recommended" {
  expect Card(with_a_gap(12), []).exceptions == [0, 1, 3, 4, 9, 10]
  expect Card(with_a_gap(11), []).exceptions == [1, 4, 10]
}

test "a limit below the margin recommends nothing, but keeps the last connection" {
  card = Card(with_a_gap(1), [])
  expect card.expand().is_empty()
  expect card.last == Trip { leaves: 100, catches: 120, wait: 2 }
}

fn check_trips(trips: [Trip], facts: Facts, max_wait: Int, hours: Hours? = none) {
  expect trips.map(trip => (Int(trip.leaves), Int(trip.wait)))
    == facts.good(max_wait, hours).map(bus => (bus, facts.waits[bus]))
}

test "whatever the rules, a card expands to the model's trips in order" (
  day: Day,
  max_wait: u8,
  wild: List<Rule>,
  sketches: List<Sketch>,
) {
  rules = sketched_rules(day.facts(), max_wait, sketches) + wild
  trips = Card(Request(day.transfer(), max_wait), rules).expand()
  check_trips(trips, day.facts(), max_wait)
}

test "hours take in a departure at their start, and not one at their end" {
  expect Card(with_a_gap(5, Hours { from: 10, until: 100 }), []).exceptions == [1, 4]
  expect Card(with_a_gap(5, Hours { from: 11, until: 101 }), []).exceptions == [4, 10]
}

test "a rule that begins or ends outside the hours is left out" {
  every_third = Rule { first: 1, last: 10, pattern: [true, false, false] }
  expect Card(with_a_gap(5, Hours { from: 10, until: 101 }), [every_third]).rules == [every_third]

  hours = each(Hours { from: 11, until: 101 }, Hours { from: 10, until: 100 })
  expect Card(with_a_gap(5, hours), [every_third]).rules.is_empty()
}

test "only a card with no hours has a departure at 47:59" {
  transfer = bus_to_ferry("first 47:59", "first 47:59", ride: 0, walk: 0, margin: 0)
  expect Card(Request(transfer, 5), []).exceptions == [0]
  expect Card(Request(transfer, 5, Hours { from: 0, until: 2879 }), []).exceptions.is_empty()
}

test "whatever the rules, a card with hours expands to the model's trips in those hours" (
  day: Day,
  max_wait: u8,
  sketch: DayHours,
  sketches: List<Sketch>,
) {
  hours = day.hours(sketch)
  trips = Card(
    Request(day.transfer(), max_wait, hours),
    sketched_rules(day.facts(), max_wait, sketches),
  ).expand()
  check_trips(trips, day.facts(), max_wait, hours)
}
