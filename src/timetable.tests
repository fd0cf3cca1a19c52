import tasks
import ./testing/days { Day }

const sample = """
  # A comment
  route Bus #12
    vehicle bus
    first 6:00
    every 10 until 6:20
    every 30 until 7:00
    then 24:05

  connect Bus #12 -> Ferry
    walk 4
    ride 14
    margin 2

  route Ferry
    first 06:45
  """

fn mistake_in(input: [u8]) -> Text {
  _ = parse(input) catch e { return "{e.line}: {e.message}" }
  "no mistake"
}

test "routes are read in order" {
  [bus, ferry] = parse(sample).routes.values() else panic("expected two routes")
  expect (bus.name, bus.vehicle) == ("Bus #12", "bus")
  expect bus.schedule.departures == [360, 370, 380, 410, 1445]
  expect (ferry.name, ferry.vehicle) == ("Ferry", "departure")
  expect ferry.schedule.departures == [405]
}

test "a connection may come before its routes" {
  [only] = parse(sample).transfers else panic("expected one connection")
  expect (only.feeder.name, only.onward.name) == ("Bus #12", "Ferry")
  expect (only.ride, only.walk, only.margin) == (14, 4, 2)
}

test "departures match a minute-by-minute model" (day: Day) {
  read_back = day.transfer()
  expect read_back.feeder.schedule.departures.map(time => Int(time)) == day.buses()
  expect read_back.onward.schedule.departures.map(time => Int(time)) == day.ferries()
}

test "spacing, line endings and a byte order mark make no difference" {
  loose = "\u{feff}" + sample.replace(" ", " \t").replace("\n", " \r\n")
  expect parse(loose) == parse(sample)
}

test "a stray line break can't hide a line in a comment or a name" {
  before = each("# the late boat", "vehicle ferry", "route B")
  stray = each("\r", "\u{b}", "\u{c}", "\u{85}", "\u{2028}", "\u{2029}")
  expect mistake_in("route A\nfirst 6:00\n{before}{stray}then 23:00")
    == "3: there's a line break here that isn't LF or CR LF"
}

test "a mistake in a route is refused with its line" {
  expect mistake_in("first 6:00") == "1: expected `route` or `connect`"
  expect mistake_in(['\n', 0xff]) == "2: the line isn't UTF-8"
  expect mistake_in("route") == "1: the route needs a name"
  expect mistake_in("route A->B") == "1: a route's name can't contain ->"
  expect mistake_in("route A\u{1b}") == "1: there's a control character in this line"
  expect mistake_in("\nroute A") == "2: a `first` line is missing below this one"
  expect mistake_in("route A\nfirst 6") == "2: expected a time from 0:00 to 47:59, but found `6`"
  expect mistake_in("route A\nthen 7:00\nfirst 6:00") == "2: `first` has to come before this line"
}

test "a mistake after the first departure is refused with its line" {
  (line, message) = each(
    ("first 7:00", "`first` is given twice"),
    ("vehicle", "expected a word such as bus or ferry"),
    ("last 7:00", "expected one of vehicle, first, every, then, but found `last`"),
    ("every 10", "expected `every MINUTES until TIME`"),
    ("every 0 until 7:00", "expected minutes from 1 to 2879, but found `0`"),
    ("every -5 until 7:00", "expected minutes from 1 to 2879, but found `-5`"),
    ("every 5 until 0:30", "0:30 isn't later than 6:00 (past midnight, 0:10 is 24:10)"),
    ("then 6:00", "6:00 isn't later than 6:00 (past midnight, 0:10 is 24:10)"),
    ("route A\nfirst 7:00", "there's already a route named A"),
  )

  expect mistake_in("route A\nfirst 6:00\n{line}") == "3: {message}"
}

test "service can't start afresh inside a part of the day" {
  expect mistake_in("route A\nfirst 6:00\nevery 60 until 8:30\nthen 8:15").starts_with("4: 8:15 is")
}

test "a part of the day can't be lost to the long interval before it" {
  expect mistake_in("route A\nfirst 6:00\nevery 60 until 22:10\nevery 10 until 22:50")
    == "4: nothing would leave from 22:10 to 22:50, because of the interval before it "
      + "(end that part on its last departure, and begin this one with `then`)"
}

test "a mistake in a connection is refused with its line" {
  (from, to, mistake) = each(
    ("-> Ferry", "to Ferry", "9: expected `connect ROUTE -> ROUTE`"),
    ("-> Ferry", "-> Boat", "9: there's no route named `Boat`"),
    ("walk 4", "", "9: a `walk` line is missing below this one"),
    ("ride 14", "", "9: a `ride` line is missing below this one"),
    ("margin 2", "", "9: a `margin` line is missing below this one"),
    ("walk 4", "walk -4", "10: expected minutes from 0 to 2879, but found `-4`"),
    ("walk 4", "walk 4.5", "10: expected minutes from 0 to 2879, but found `4.5`"),
    ("walk 4", "walk 2880", "10: expected minutes from 0 to 2879, but found `2880`"),
    ("ride 14", "ride 14 min", "11: expected minutes from 0 to 2879, but found `14 min`"),
    ("margin 2", "walk 1", "12: `walk` is given twice"),
    ("margin 2", "first 6:00", "12: expected one of ride, walk, margin, but found `first`"),
  )

  expect mistake_in(sample.replace(from, to)) == mistake
}

// The lines go on line 10, above the plain ride. The buses leave at 6:00, 6:10, 6:20, 6:50 and
// 24:05.
fn with_periods(lines: Str) -> Text { sample.replace("walk 4", "{lines}\nwalk 4") }

test "periods may touch, and come in any order" {
  lines =
    "ride 22 from 6:10 until 6:11\nride 0 from 06:11 until 47:59\nride 14 from 0:00 until 6:10"
  [only] = parse(with_periods(lines)).transfers else panic("expected one connection")
  expect only.ride == 14
  expect only.periods == [
    Period { ride: 22, hours: Hours { from: 370, until: 371 } },
    Period { ride: 0, hours: Hours { from: 371, until: 2879 } },
    Period { ride: 14, hours: Hours { from: 0, until: 370 } },
  ]
}

test "a mistake in a period is refused with its line" {
  form = "expected `ride MINUTES from TIME until TIME`"
  empty = "Bus #12 has no departure in this period (past midnight, 0:30 is 24:30)"
  (period, message) = each(
    ("22 from 6:00", form),
    ("22 until 7:00", form),
    ("from 6:00 until 7:00", form),
    ("22 from 6:00 to 7:00", form),
    ("22 until 7:00 from 6:00", form),
    ("22 from 6:00 until 7:00 daily", form),
    ("22 6:00-7:00", "expected minutes from 0 to 2879, but found `22 6:00-7:00`"),
    ("2880 from 6:00 until 7:00", "expected minutes from 0 to 2879, but found `2880`"),
    ("22 from 6 until 7:00", "expected a time from 0:00 to 47:59, but found `6`"),
    ("22 from 6:00 until 48:00", "expected a time from 0:00 to 47:59, but found `48:00`"),
    ("22 from 6:00 until 6:00", "6:00 isn't later than 6:00 (past midnight, 0:10 is 24:10)"),
    ("22 from 23:00 until 0:30", "0:30 isn't later than 23:00 (past midnight, 0:10 is 24:10)"),
    ("22 from 0:00 until 0:30", empty),
    ("22 from 6:21 until 6:50", empty),  // Only the ferry leaves in it.
  )

  expect mistake_in(with_periods("ride {period}")) == "10: {message}"
}

test "a period that overlaps one above it is refused with its line" {
  above = "ride 22 from 6:10 until 6:30\nride 9 from 24:00 until 25:00"
  (from, until) =
    each(("6:00", "6:11"), ("6:29", "7:00"), ("6:15", "6:25"), ("6:00", "7:00"), ("6:10", "6:30"))

  expect mistake_in(with_periods("{above}\nride 22 from {from} until {until}"))
    == "12: this period overlaps the one on line 10"
}

test "a connection with periods still needs just one plain ride" {
  text = with_periods("ride 22 from 0:00 until 47:59")
  expect mistake_in(text.replace("ride 14", ""))
    == "9: a `ride` line is missing below this one (a period doesn't replace it)"
  expect mistake_in(text.replace("margin 2", "ride 15")) == "13: `ride` is given twice"
}

test "damaged input is read or refused, without a panic or a hang" (at: u16, new_byte: u8?) {
  var input = copy sample.bytes
  index = Int(at) % input.size
  if new_byte is some(byte) { input[index] = byte } else { input.truncate(index) }
  _ = tasks.isolated(
    limits: tasks.Limits { cpu: :total(1s), memory: 1 << 28 },
    () => mistake_in(input),
  )
}
