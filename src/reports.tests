// Reads the listings back from their text, and compares them with the minute-by-minute model.
import ./testing/days { Day }
import ./testing/model { Facts }
import ./testing/phrases { number_after, times_in }
import ./testing/samples { bus_to_ferry, written }

// What `cycles` says about one stretch of the day.
type Told { first: Int, last: Int, service: Text, ride: Int? = none, pattern: Text = "" }

fn read_cycles(page: Str) -> List<Told> {
  var all = List<Told>()
  for line in page.lines()[2..] {
    if line.starts_with("  ") {
      all[all.size - 1].pattern += " {line.trim()}"
    } else if line.cut_text(": ") is (span, some(service)) {
      times = times_in(span)
      all.push(Told { first: times[0], last: times[times.size - 1], service })
    } else {
      all[all.size - 1].service += " {line}"
    }
  }

  all.map(told => {
    (service, ride) = told.service.cut_text(", ride ")
    Told { ..told, service, ride: ride.map(word => word.to_int() else panic("{word}?")) }
  })
}

fn Told.among(self, buses: [Int]) -> List<Int> { buses.filter(bus => @first <= bus <= @last) }

fn Told.waits(self) -> List<Int> {
  listed = @pattern.cut_text("Waits: ").1 else panic("no waits in: {@pattern}")
  listed.trim_suffix(".").split_text(", ").map(wait => wait.to_int() else panic("{wait}?"))
}

// The interval of each route, if the stretch is said to be steady.
fn Told.intervals(self) -> (Int, Int)? {
  if not @service.contains("every") { return none }
  (number_after("Bus every", @service), number_after("Ferry every", @service))
}

// Checks that the listing has each bus once, and that all it says of their waits is true.
fn check_waits(page: Str, facts: Facts) {
  (buses, waits) = (facts.buses, facts.waits)
  all = read_cycles(page)
  expect all.flat_map(told => told.among(buses)) == buses
  for told in all {
    within = told.among(buses)
    expect (told.first, told.last) == (within[0], within[within.size - 1])
    if told.service == "too late for Ferry" {
      expect told.pattern.is_empty() and not within.any(bus => waits.has(bus))
    } else if told.intervals() is some((bus_gap, ferry_gap)) {
      check_cycle(told, within, waits, bus_gap * ferry_gap / bus_gap.gcd(ferry_gap))
    } else {
      expect told.service == "outside the regular service" and told.pattern.starts_with(" Waits: ")
      expect told.waits() == within.map(bus => waits[bus])
    }
  }
}

fn check_cycle(told: Told, buses: [Int], waits: Map<Int, Int>, minutes: Int) {
  count = number_after("count", told.pattern.replace("(", "count "))
  expect number_after("cycle is", told.pattern) == minutes
  expect minutes == count * number_after("Bus every", told.service)
  expect told.pattern.contains("changes before it repeats") == (buses.size <= count)

  listed = told.waits()
  expect listed.size == min(count, buses.size) and Set.of(listed).size == listed.size
  for at, bus in buses {
    expect waits[bus] == listed[at % count]
    if at >= count { expect bus - buses[at - count] == minutes }
  }
}

fn gap_before(time: Int, gaps: Map<Int, Int>) -> Int? {
  gaps.filter_map((from, gap) => if from + gap == time { gap } else { none }).first()
}

test "the printed cycles and waits are the day's real ones" (day: Day) {
  check_waits(cycles(day.transfer()), day.facts())
}

test "with periods, a stretch names the ride of all its buses, unless it's too late" (day: Day) {
  facts = day.facts()
  all = read_cycles(cycles(day.transfer()))
  for at, told in all {
    if day.periods().is_empty() or told.service == "too late for Ferry" {
      expect told.ride is none
    } else {
      expect told.among(facts.buses).all(bus => told.ride == facts.rides[bus])
    }

    // Where there's no cycle, only a change in the heading's words ends a stretch.
    if at > 0 and told.intervals() is none {
      expect (told.service, told.ride) != (all[at - 1].service, all[at - 1].ride)
    }
  }
}

// Generated days seldom stay steady for long enough to repeat a long cycle.
test "long steady services repeat as printed, for each pair of intervals" {
  (bus_gap, ferry_gap) = (each(4, 7, 10, 12, 45, 60), each(1, 15, 20, 29, 60))
  transfer = bus_to_ferry(
    "first 6:00; every {bus_gap} until 40:00",
    "first 6:21; every {ferry_gap} until 42:00",
  )

  check_waits(cycles(transfer), Facts.for_routes_of(transfer))
  expect read_cycles(cycles(transfer)).count(told => told.intervals() == (bus_gap, ferry_gap)) == 1
}

// Calling every bus irregular, or giving each its own stretch, would be true but useless.
test "a cycle is given wherever both routes keep an interval, for as long as they do" (day: Day) {
  facts = day.facts()
  (buses, ferries, waits) = (facts.buses, facts.ferries, facts.waits)
  (bus_gaps, ferry_gaps) = (day.bus_gaps(), day.ferry_gaps())
  all = read_cycles(cycles(day.transfer()))
  for told in all {
    for bus in told.among(buses).filter(bus => waits.has(bus)) {
      ferry = facts.ferry_for(bus)
      bus_gap = bus_gaps.get(bus) else gap_before(bus, bus_gaps)
      ferry_gap = gap_before(ferry, ferry_gaps) else ferry_gaps.get(ferry)
      if bus_gap is some(feeder)
          and ferry_gap is some(onward)
          and waits[bus] - day.margin < onward {
        expect told.intervals() == (feeder, onward)
      } else {
        expect told.intervals() is none
      }
    }
  }

  for at in 1..all.size {
    (bus_gap, ferry_gap) = all[at].intervals() else continue
    if all[at - 1].intervals() != (bus_gap, ferry_gap) or all[at - 1].ride != all[at].ride {
      continue
    }

    (earlier, later) = (all[at - 1].last, all[at].first)
    (from, to) = (facts.ferry_for(earlier), facts.ferry_for(later))
    expect bus_gaps.get(earlier) != bus_gap
      or ferries.any(ferry => from <= ferry < to and ferry_gaps.get(ferry) != ferry_gap)
  }
}

test "a ferry whose sailings are listed one by one still has its cycle" {
  ferry = "first 9:30; then 10:00; then 10:30; then 11:00"
  expect cycles(bus_to_ferry("first 9:00; every 10 until 10:40", ferry)).lines()[2..] == [
    "9:00 to 10:40: Bus every 10 minutes, Ferry every 30",
    "  The cycle is 30 minutes (3 departures). Waits: 12, 2, 22.",
  ]
}

type Gap = Int where 1 <= it <= 90
type Steady { gap: Gap, is_listed: [Bool; 12] }

// Gives each later departure a line of its own, which is a `then` if it's one of those listed.
fn Steady.lines(self, first: Int) -> Text {
  var lines = "first {written(first)}"
  for at, is_listed in @is_listed {
    time = written(first + (at + 1) * @gap)
    lines.add(if is_listed { "; then {time}" } else { "; every {@gap} until {time}" })
  }

  lines
}

fn Steady.plainly(self, first: Int) -> Text {
  "first {written(first)}; every {@gap} until {written(first + 12 * @gap)}"
}

test "a steady service has the same cycles however it's written" (bus: Steady, ferry: Steady) {
  expect cycles(bus_to_ferry(bus.lines(360), ferry.lines(385)))
    == cycles(bus_to_ferry(bus.plainly(360), ferry.plainly(385)))
}

test "waits that repeat without a steady interval aren't said to have no cycle" {
  ferry = "first 9:20; then 9:40; then 10:20; then 10:40; then 11:20; then 11:40"
  expect cycles(bus_to_ferry("first 9:00; every 20 until 11:20", ferry)).lines()[2..]
    == ["9:00 to 11:20: outside the regular service", "  Waits: 2, 2, 22, 2, 2, 22, 2, 2."]
}

test "the printed departures are the route's" (day: Day) {
  page = departures(day.transfer().feeder)
  expect page.starts_with("Bus\n===\n")
  expect times_in(page.replace("\n", " ")) == day.buses()
}
