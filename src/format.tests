// Writes whole timetables in all the ways that README.md allows, and reads them back. The reader's
// proofs say nothing of which files it accepts, or of the line that it blames.
import ./clock { Hours }
import ./testing/days { DayPeriods, DayRoute, periods_among }
import ./testing/nights { night_buses, night_times }
import ./testing/samples { one_by_one, period_line }
import ./timetable
import ./transfer { Period }

// Some of these differ only by case, begin with another, or look like a keyword or a comment.
const names: List<Text> = ["Bus", "bus", "Bus 1", "Bus 12", "#7", "route", "Färja - Ö", "A-", ">B"]

type Minutes = Int where 0 <= it <= 2879
type Service { route: DayRoute, vehicle_at: u8? }
type Services = List<Service> where 1 <= it.size <= 4

type Link {
  from: u8,
  to: u8,
  ride: Minutes,
  periods: DayPeriods,
  walk: Minutes,
  margin: Minutes,
  order: u8,
  place: u8,
}

type Links = List<Link> where it.size <= 4

table Style | above: Str        | indent: Str | space: Str | ending: Str {
  plain     | ""                | ""          | " "        | "\n"
  indented  | ""                | "  "        | " "        | "\n"
  loose     | " \t\n"           | "\t"        | " \t "     | " \r\n"
  commented | "  #then 47:00\n" | ""          | " "        | "\n"
  pasted    | "\n# route Old\n" | "\u{a0}"    | "\u{a0}"   | "\r\n"
}

type File { services: Services, links: Links, first_name: u8, styles: [Style; 7] }

fn File.name(self, route: Int) -> Text {
  names[(Int(@first_name) + route % @services.size) % names.size]
}

// Connections may come before, between or after their routes, but keep their own order.
fn File.lines(self) -> List<Text> {
  var all = List<Text>()
  for place in 0..=@services.size {
    for link in @links_in_order().filter(link => @place_of(link) == place) {
      terms: List<Text> = ["ride {link.ride}", "walk {link.walk}", "margin {link.margin}"]
      all.push("connect {@name(link.from)} -> {@name(link.to)}")
      var below =
        List.filled_by(3, turn => terms[(Int(link.order) + turn * (1 + link.order % 2)) % 3])
      for at, period in @periods_of(link) {
        below.insert(link.periods[at].place % (below.size + 1), period_line(period))
      }

      all.extend(below)
    }

    service = @services.get(place) else continue
    var below = service.route.play(0).lines.split_text("; ").map(line => "{line}")
    if service.vehicle_at is some(at) { below.insert(at % (below.size + 1), "vehicle night boat") }
    all.push("route {@name(place)}")
    all.extend(below)
  }

  all
}

fn File.periods_of(self, link: Link) -> List<Period> {
  periods_among(
    @services[link.from % @services.size].route.play(0).route.departures(),
    link.periods,
  )
}

fn File.place_of(self, link: Link) -> Int { link.place % (@services.size + 1) }

fn File.links_in_order(self) -> List<Link> { @links.sorted_by(link => @place_of(link)) }

fn File.text(self, lines: [Text]) -> Text {
  var text = ""
  for at, line in lines {
    style = @styles[at % @styles.size]
    text.add("{style.above}{style.indent}{line.replace(" ", style.space)}{style.ending}")
  }

  text
}

// Expects a refusal, which has to count blank lines and comments on its way to `lines[at]`.
fn File.expect_blame(self, lines: [Text], at: Int) {
  number = @text(lines[..at + 1]).count("\n")
  expect blamed_line(@text(lines)) == number
}

fn blamed_line(text: Str) -> Int? {
  _ = timetable.parse(text) catch mistake { return mistake.line }
  none
}

test "a timetable reads back as it was written" (file: File, ends_abruptly: Bool) {
  text = file.text(file.lines())
  found = timetable.parse(if ends_abruptly { text.trim_end() } else { text[..] })
  expect found.routes.size == file.services.size
  for at, route in found.routes.values() {
    service = file.services[at]
    expect route.name == file.name(at)
    expect route.vehicle == if service.vehicle_at is none { "departure" } else { "night boat" }
    expect route.schedule.departures.map(time => Int(time))
      == service.route.play(0).route.departures()
  }

  expect found.transfers.size == file.links.size
  for at, link in file.links_in_order() {
    transfer = found.transfers[at]
    expect transfer.feeder == found.routes[file.name(link.from)]
    expect transfer.onward == found.routes[file.name(link.to)]
    expect (transfer.ride, transfer.walk, transfer.margin) == (link.ride, link.walk, link.margin)
    expect transfer.periods.sorted_by(period => period.hours.from) == file.periods_of(link)
  }
}

const strangers: List<Text> = [
  "last 9:00", "Then 47:00", "walks 4", "47:00", "// note", "until 47:00",
]

test "a line that isn't in the format is refused wherever it is" (
  file: File,
  place: u16,
  which: u8,
) {
  var lines = file.lines()
  at = place % (lines.size + 1)
  lines.insert(at, strangers[which % strangers.size])
  file.expect_blame(lines, at)
}

const tails: List<Text> = [" 5", " minutes", " # note", ".5", "x", ":00"]

test "anything after a line's number or time is refused" (file: File, which: u8) {
  for at, line in file.lines() {
    if line.starts_with("route") or line.starts_with("vehicle") or line.starts_with("connect") {
      continue
    }

    var lines = file.lines()
    lines[at] += tails[which % tails.size]
    file.expect_blame(lines, at)
  }
}

test "a line that's given twice is refused" (file: File, place: u16) {
  var lines = file.lines()
  at = place % lines.size
  line = lines[at]
  lines.insert(at, line)

  // The first of two headings has nothing below it.
  is_heading = line.starts_with("route") or line.starts_with("connect")
  file.expect_blame(lines, if is_heading { at } else { at + 1 })
}

test "a route is refused just when a part of its day would be lost" (routes: [DayRoute; 20]) {
  for route in routes {
    played = route.play(0, may_lose_parts: true)
    text = "route A; {played.lines}".replace("; ", "\n")
    expect blamed_line(text) == played.lost_line.map(line => line + 1)
  }
}

// What happens at one of the night times. Any period that's open ends where another begins.
type Change = nothing | begins | ends
type NightTime { has_bus: Bool, change: Change }

// Returns the periods that have a bus.
fn night_periods(night: [NightTime], buses: [Int]) -> List<Period> {
  var periods = List<Period>(), open: Int? = none
  for at, time in night_times {
    if night[at].change is :nothing { continue }
    if open is some(from) {
      periods.push(Period { ride: 25, hours: Hours { from, until: time } })
    }

    open = if night[at].change is :begins { time } else { none }
  }

  periods.filter(period => buses.any(bus => period.hours.from <= bus < period.hours.until))
}

test "a period is refused just when it has the watch time of a night bus that's in none" (
  nights: [[NightTime; 10]; 20],
  is_reversed: Bool,
) {
  for night in nights {
    buses = night_buses(night.map(time => time.has_bus))
    first = buses.first() else continue
    var periods = night_periods(night, buses)
    if is_reversed { periods.reverse() }

    left_out = buses.filter(
      bus => 1440 <= bus < first + 1440
        and not periods.any(period => period.hours.from <= bus < period.hours.until)
    )
    at_fault = periods.find_where(
      period => left_out.any(bus => period.hours.from <= bus - 1440 < period.hours.until)
    )

    above = "route Ferry; first 0:00; route Bus; {one_by_one(buses)}; "
      + "connect Bus -> Ferry; ride 10; walk 3; margin 2; "
    text = above + periods.map(period => period_line(period)).join("; ")
    expect blamed_line(text.replace("; ", "\n")) == at_fault.map(at => above.count("; ") + at + 1)
  }
}
