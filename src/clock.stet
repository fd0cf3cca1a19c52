// Times of day and lengths of time, in whole minutes.

pub const minutes_per_day = 24 * 60

// A day's service may run past midnight, so it can end as late as 47:59.
pub const last_minute = 2 * minutes_per_day - 1

// Minutes after the midnight at which the day begins.
pub type Time = Int where 0 <= it <= last_minute

pub type Minutes = Int where 0 <= it <= last_minute, "must be from 0 to 2879 minutes"

// The gap between one departure and the next.
pub type Interval = Int where 1 <= it <= last_minute

// One or two digits for the hour, a colon, and two for the minute.
pub spec fn time_written(text: [u8]) -> Int? {
  colon = text.size - 3
  if not (1 <= colon <= 2 and text[colon] == ':') { return none }
  hour = text[..colon].parse_digits(10) else return none
  minute = text[colon + 1..].parse_digits(10) else return none
  if hour < 48 and minute < 60 { hour * 60 + minute } else { none }
}

// Reads a time such as 9:10 or 09:10. Ten past the following midnight is 24:10.
pub fn parse(text: Str) -> Time? {
  claim result == time_written(text)

  (hour_digits, some(minute_digits)) = text.cut(':') else return none
  if hour_digits.size > 2 or minute_digits.size != 2 { return none }
  hour = try hour_digits.parse_digits(10)
  minute = try minute_digits.parse_digits(10)
  if minute >= 60 { return none }
  Time.of(hour * 60 + minute)
}

// A watch doesn't tell the days apart, so 24:30 is 0:30 on it.
pub fn watch_time(time: Time) -> Time { time % minutes_per_day }

// Shows a time as a passenger's watch would.
pub fn show(time: Time) -> Text {
  on_watch = written(watch_time(time))
  if time < minutes_per_day { on_watch } else { "{on_watch} (next day)" }
}

// A part of the day, from the first time up to but not including the second.
pub data Hours { from: Time, until: Time } where from < until

pub fn Hours.has(self, time: Time) -> Bool { @from <= time < @until }

pub fn Hours.overlaps(self, other: Hours) -> Bool { @from < other.until and other.from < @until }

pub Hours is Shown {
  fn text(self) -> Text { "{written(@from)}-{written(@until)}" }
}

pub Hours is FromText {
  misfit = "must be an earlier and a later time from 0:00 to 47:59, "
    + "with no spaces, as in 7:00-9:30 or 22:00-24:30"

  fn read(text: Str) -> Hours? {
    (start, some(end)) = text.cut('-') else return none
    (from, until) = (try parse(start), try parse(end))
    if from < until { Hours { from, until } } else { none }
  }
}

fn written(time: Time) -> Text { "{time / 60}:{(time % 60).zero_pad(2)}" }

expect parse("09:10") == 550
expect parse("47:59") == last_minute
expect show(0) == "0:00"
expect show(1439) == "23:59"
expect show(1440) == "0:00 (next day)"

test "anything but H:MM within two days is refused" {
  expect parse(each("", "9", "9:1", "9:100", ":10", "9:60", "48:00", "-1:00", "9.10")) is none
}

test "a time before midnight reads back as it's shown" {
  for time in 0..minutes_per_day { expect parse(show(time)) == time }
}

test "hours have their start but not their end, so two that touch don't overlap" {
  hours = Hours { from: 10, until: 20 }
  expect [9, 10, 19, 20].map(time => hours.has(time)) == [false, true, true, false]
  expect [5, 6, 19, 20].map(from => hours.overlaps(Hours { from, until: from + 5 }))
    == [false, true, true, false]
}

expect Hours.read("07:00-9:30") == Hours { from: 420, until: 570 }
expect Hours.read("0:00-47:59") == Hours { from: 0, until: last_minute }

test "hours are two times with only a hyphen between them, and the second is later" {
  text = each(
    "",
    "-",
    "7:00",
    "7:00-",
    "-9:30",
    "7-9",
    "7:00 -9:30",
    "7:00- 9:30",
    " 7:00-9:30",
    "7:00-9:30 ",
    "7:00–9:30",
    "7:00--9:30",
    "7:00-9:30-10:00",
    "+7:00-9:30",
    "7:00-9:60",
    "7:00-48:00",
    "7:00-7:00",
    "07:00-7:00",
    "22:00-0:30",
  )

  expect Hours.read(text) is none
}

test "hours read back as they're written" (hours: Hours) { expect Hours.read("{hours}") == hours }
