fn departures(first: Time, parts: [(Interval, Time)]) -> List<Time> {
  spell = Spell { first, parts: parts.map(((interval, until)) => Part { interval, until }) }
  Schedule([spell]).departures
}

test "a spell with no intervals is one departure" { expect departures(5, []) == [5] }

test "the last departure may be at the end of the spell, but not after it" {
  expect departures(0, [(10, 30)]) == [0, 10, 20, 30]
  expect departures(0, [(10, 29)]) == [0, 10, 20]
}

test "a departure on a boundary is followed by the new interval" {
  expect departures(0, [(10, 20), (30, 80)]) == [0, 10, 20, 50, 80]
}

test "a departure before a boundary is followed by the old interval" {
  expect departures(0, [(20, 30), (5, 50)]) == [0, 20, 40, 45, 50]
}

test "a long interval can pass over a short part of the day" {
  expect departures(0, [(60, 10), (5, 20), (15, 90)]) == [0, 60, 75, 90]
  expect departures(0, [(60, 10), (5, 20)]) == [0]
}

test "service starts afresh after a break" {
  morning = Spell { first: 0, parts: [Part { interval: 10, until: 25 }] }
  expect Schedule([morning, Spell { first: 103 }]).departures == [0, 10, 20, 103]
}

test "service can run to the last minute" {
  expect departures(0, [(1, clock.last_minute)]).size == 2880
}

test "parts with the same interval make one run" {
  parts = [(10, 20), (10, 40), (30, 80)].map(((interval, until)) => Part { interval, until })
  expect Schedule([Spell { first: 0, parts }, Spell { first: 101 }]).runs
    == [Run { first: 0, last: 40, interval: 10 }, Run { first: 40, last: 70, interval: 30 }]
}

test "a departure that keeps the interval carries on the run, even if it begins a spell" {
  morning = Spell { first: 0, parts: [Part { interval: 30, until: 70 }] }
  expect Schedule([morning, Spell { first: 90 }]).runs == [Run { first: 0, last: 90, interval: 30 }]
}
