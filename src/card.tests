import ./helpers { Day, bus_to_ferry }

// The waits go 12, 2, 22, and the ferry that the 1:10 would catch doesn't run.
fn with_a_gap() -> Transfer {
  bus_to_ferry("first 0:00; every 10 until 2:00", "first 0:30; then 1:00; then 2:00")
}

test "the exceptions are the departures that the rules get wrong" {
  every_third = Rule { first: 4, last: 10, pattern: [true, false, false] }
  card = Card(with_a_gap(), 5, [every_third])
  expect card.exceptions == [1, 7]
  expect card.expand().map(trip => trip.leaves) == [10, 40, 100]
}

test "a wait of exactly the limit is recommended" {
  expect Card(with_a_gap(), 12, []).exceptions == [0, 1, 3, 4, 9, 10]
  expect Card(with_a_gap(), 11, []).exceptions == [1, 4, 10]
}

test "a limit below the margin recommends nothing, but keeps the last connection" {
  card = Card(with_a_gap(), 1, [])
  expect card.expand().is_empty()
  expect card.last == Trip { leaves: 100, catches: 120, wait: 2 }
}

test "whatever the rules, a card expands to the model's trips in order" (
  day: Day,
  max_wait: u8,
  rules: List<Rule>,
) {
  trips = Card(day.transfer(), max_wait, rules).expand()
  expect trips.map(trip => (Int(trip.leaves), Int(trip.wait)))
    == day.waits().filter_map((bus, wait) => if wait <= max_wait { (bus, wait) } else { none })
}
