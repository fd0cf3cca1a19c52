import ./clock { Hours, Minutes }
import ./schedule { Route, Schedule, Spell }
import ./testing/days { Day, DayHours }
import ./testing/hourly_days { HourlyDay }
import ./testing/model { Facts }
import ./testing/samples { bus_to_ferry, every_ten, half_hourly, one_by_one }
import ./transfer { Transfer }

// Shows each rule as its first and last positions and its pattern, and then the exceptions.
fn outline(bus: Str, ferry: Str, max_wait: Minutes) -> Text {
  made = card_for(Request(bus_to_ferry(bus, ferry), max_wait))
  rules = made.rules.map(rule => {
    marks = rule.pattern.map(is_taken => if is_taken { "x" } else { "." })
    "{rule.first}-{rule.last} {marks.join("")}, "
  })

  "{rules.join("")}except {made.exceptions}"
}

test "a steady day is one rule" {
  expect outline(every_ten, half_hourly, 5) == "1-34 x.., except []"
  expect outline(every_ten, half_hourly, 12) == "0-36 xx., except []"
  expect outline(every_ten, half_hourly, 22) == "0-36 x, except []"
}

test "three departures in a pattern make a rule, and two don't" {
  expect outline(every_ten, "first 9:30; every 30 until 10:30", 5) == "1-7 x.., except []"
  expect outline(every_ten, "first 9:30; every 30 until 10:00", 5) == "except [1, 4]"
}

test "one missing or added sailing is an exception" {
  expect outline(every_ten, "first 9:30; every 30 until 12:00; then 13:00; every 30 until 15:30", 5)
    == "1-34 x.., except [19]"
  expect outline(
    every_ten,
    "first 9:30; every 30 until 12:00; every 10 until 12:10; then 12:30; every 30 until 15:30",
    5,
  ) == "1-34 x.., except [17]"
}

test "a lasting change of frequency starts a new rule" {
  expect outline(every_ten, "first 9:30; every 20 until 11:30; every 30 until 15:30", 5)
    == "1-11 x., 13-34 x.., except []"
}

test "only \"any bus\" runs on through a change in the bus's frequency" {
  bus = "first 9:00; every 10 until 11:00; every 30 until 15:00"
  expect outline(bus, "first 9:20; every 10 until 16:00", 5) == "0-20 x, except []"
  expect outline(bus, "first 9:20; every 20 until 16:00", 5) == "0-10 x., 12-20 x., except []"
}

test "a long cycle in which every wait is good is just any bus" {
  // The waits go 2, 7, 12, 17 and so on, with a cycle of 12 buses.
  expect outline("first 0:00; every 55 until 24:00", "first 0:20; every 60 until 25:20", 60)
    == "0-26 x, except []"
}

test "a pattern that's a shorter one over again is told as the shorter one" {
  // The later interval suggests a cycle of nine buses, and every third bus is good.
  transfer = bus_to_ferry(
    "first 6:46; every 8 until 9:10",
    "first 6:01; every 25 until 10:11; every 9 until 11:00",
    walk: 9,
    margin: 5,
  )

  expect card_for(Request(transfer, 15)).rules
    == [Rule { first: 0, last: 18, pattern: [true, false, false] }]
}

test "a rule doesn't name a bus only to take back its one repeat" {
  // The 2:14 is good, and nine buses later the 2:59 isn't.
  transfer = bus_to_ferry(
    "first 1:04; every 5 until 3:29",
    "first 1:02; every 24 until 4:02; every 45 until 5:00",
    ride: 3,
    walk: 8,
    margin: 3,
  )

  made = card_for(Request(transfer, 15))
  (good_bus, bad_bus) = (14, 23)
  expect not (made.exceptions.has(bad_bus) and made.rules.any(rule => rule.named().has(good_bus)))
}

test "rules are in order, start and end on good departures, and never add to the effort" (
  day: Day,
  max_wait: u8,
) {
  made = card_for(Request(day.transfer(), max_wait % 45))
  buses = day.buses()
  good = made.expand().map(trip => Int(trip.leaves))
  var free_from = 0
  for rule in made.rules {
    expect free_from <= rule.first < rule.last
    expect good.has(buses[rule.first]) and good.has(buses[rule.last])
    free_from = rule.last + 1
  }

  expect made.rules.sum(rule => rule.named().size) + made.exceptions.size <= good.size
}

test "the card keeps each rule that's chosen, and what a rule names comes round again" (
  day: Day,
  max_wait: u8,
) {
  rules = easiest_rules(Request(day.transfer(), max_wait % 45))
  expect card_for(Request(day.transfer(), max_wait % 45)).rules == rules
  expect rules.all(rule => rule.named().all(at => at + rule.pattern.size <= rule.last))
}

// A rule's words name the buses of a cycle to take, or else "any bus" and those to avoid.
fn effort_of_rule(taken: Int, avoided: Int) -> Int {
  rule_effort + time_effort * min(taken, avoided + 1)
}

fn effort_of_card(made: Card) -> Int {
  skipped = made.exceptions.count(at => made.rules.any(rule => rule.covers(at)))
  made.rules.sum(
    rule => effort_of_rule(rule.pattern.count(mark => mark), rule.pattern.count(mark => not mark))
  )
    + skip_effort * skipped
    + time_effort * (made.exceptions.size - skipped)
}

// The buses before and after the evenly spaced ones can always be listed.
test "a card is no harder to remember than one hourly rule for its evenly spaced buses" (
  day: HourlyDay,
  has_other_buses: Bool,
) {
  even = day.buses()
  end = even[even.size - 1]
  buses = if has_other_buses { [301, 340] + even + [end + 7, end + 50] } else { even }
  transfer = bus_to_ferry(one_by_one(buses), one_by_one(day.ferries()))
  waits = Facts(buses, day.ferries()).waits
  for limit in [5, 10, 17, 25, 45] {
    good = even.filter(bus => waits[bus] <= limit)
    [first, .., last] = good else continue
    taken = good.filter(bus => bus < first + 60)
    avoided = even.filter(bus => first <= bus < first + 60 and waits[bus] > limit)
    named = if taken.size > avoided.size + 1 { avoided + [first] } else { taken }
    if named.any(bus => bus + 60 > last) { continue }  // It doesn't come round again.

    others = buses.count(bus => waits[bus] <= limit) - good.size
    expect effort_of_card(card_for(Request(transfer, limit)))
      <= effort_of_rule(taken.size, avoided.size) + time_effort * others
  }
}

fn check_cycles(made: Card) {
  for rule in made.rules {
    // The advice doesn't repeat sooner than the card says.
    for sooner in 1..rule.pattern.size {
      expect rule.pattern[sooner..] + rule.pattern[..sooner] != rule.pattern
    }

    // What's said of a named bus holds again on some later turn, with no exception.
    for named in rule.named() {
      size = rule.pattern.size
      later_turns = List.filled_by((rule.last - named) / size, turn => named + (turn + 1) * size)
      expect later_turns.any(at => not made.exceptions.has(at))
    }
  }
}

test "each rule has the cycle that it states" (day: Day, max_wait: u8) {
  check_cycles(card_for(Request(day.transfer(), max_wait % 45)))
}

// Intervals that drift against each other give patterns that nearly repeat, and the ferry's later
// interval gives a cycle to try on them. Generated days seldom have both.
test "each rule has the cycle that it states, where the routes drift" {
  (bus_gap, ferry_gap, later_gap) = (each(4..16), each(24, 25, 29, 41), each(6, 9, 14, 45))
  transfer = bus_to_ferry(
    "first 6:00; every {bus_gap} until 10:00",
    "first 6:21; every {ferry_gap} until 10:30; every {later_gap} until 13:00",
  )

  for max_wait in 2..ferry_gap { check_cycles(card_for(Request(transfer, max_wait))) }
}

// Compares a card for some hours with a whole day's card for a bus that only runs in them.
fn check_grouping(transfer: Transfer, max_wait: Minutes, hours: Hours) {
  made = card_for(Request(transfer, max_wait, hours))
  buses = transfer.feeder.schedule.departures
  within = buses.filter(bus => hours.from <= bus < hours.until)
  if within.is_empty() {
    expect made.rules.is_empty() and made.exceptions.is_empty()
    return
  }

  schedule = Schedule(within.map(bus => Spell { first: bus }))
  periods = transfer.periods.filter(
    period => within.any(bus => period.hours.from <= bus < period.hours.until)
  )
  feeder = Route { ..transfer.feeder, schedule }
  shortened =
    Transfer(feeder, transfer.onward, transfer.ride, periods, transfer.walk, transfer.margin)
  alone = card_for(Request(shortened, max_wait))

  earlier = buses.count(bus => bus < hours.from)
  expect made.exceptions == alone.exceptions.map(at => at + earlier)
  expect made.rules == alone.rules.map(rule => Rule {
    ..rule,
    first: rule.first + earlier,
    last: rule.last + earlier,
  })
}

test "departures in the hours are grouped as if there were no others" (
  day: Day,
  max_wait: u8,
  sketch: DayHours,
) {
  check_grouping(day.transfer(), max_wait % 45, day.hours(sketch))
}

// A cycle that's longer than the hours could only be tried by looking past their end.
test "departures in the hours are grouped as if there were no others, where the routes drift" {
  transfer = bus_to_ferry(
    "first 6:00; every {each(5, 8, 10)} until 10:00",
    "first 6:21; every {each(24, 25, 29)} until 10:30; every 9 until 13:00",
  )

  (from, max_wait) = (each(360, 385), each(6, 10, 15))
  for until in from + 1..620 by 10 { check_grouping(transfer, max_wait, Hours { from, until }) }
}
