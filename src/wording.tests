import ./condense
import ./pages { card_text }
import ./testing/samples { bus_to_ferry, every_ten, half_hourly }

// Returns the card without its line breaks.
fn said(bus: Str, ferry: Str, max_wait: clock.Minutes, periods: Str = "") -> Text {
  transfer = bus_to_ferry(bus, ferry, periods: periods)
  card_text(condense.card_for(Request(transfer, max_wait))).words().list().join(" ")
}

test "each form of rule" {
  expect said(every_ten, half_hourly, 5)
    .contains("* Take the 9:10 or every third bus after it, up to the 14:40.")
  expect said(every_ten, half_hourly, 12)
    .contains("* Take the 9:00, the 9:10 or every third bus after each of them, up to the 15:00.")
  expect said(every_ten, half_hourly, 22)
    .contains("* Take any bus from the 9:00 to the 15:00. Last")
  expect said(every_ten, "first 9:30; every 60 until 15:30", 45).contains(
    "* Take any bus from the 9:00 to the 15:00, but not the 9:20 or every sixth bus after it. "
      + "This repeats every 60 minutes: avoid :20 past the hour."
  )
}

test "exceptions follow their rule" {
  ferry = "first 9:30; every 30 until 11:00; then 11:10; then 12:00; every 30 until 15:30"
  expect said(every_ten, ferry, 5).contains(
    "past the hour. Exception: don't take the 11:10. You'd wait 32 minutes for the 12:00 ferry. "
      + "Exception: you can also take the 10:50. Last"
  )
}

test "a card doesn't say to leave at :20 if every :20 waits too long" {
  ferry = "first 7:05; then 7:25; then 8:05; then 8:25; then 9:05; then 9:25"
  expect not said("first 6:40; every 10 until 9:00", ferry, 10).contains(" :20")
}

test "a rule gives no minutes past the hour if the only bus at one of them is an exception" {
  ferry = "first 9:20; every 15 until 9:35; then 10:05; every 15 until 10:35"
  expect said("first 9:00; every 5 until 10:15", ferry, 5).contains(
    "* Take the 9:00 or every third bus after it, up to the 10:15. This repeats every 15 minutes. "
      + "Exception: don't take the 9:30."
  )
}

test "a rule doesn't say to avoid a minute at which its only bus is good" {
  ferry = "first 9:30; every 20 until 9:50; then 9:55; then 10:10; every 20 until 10:50"
  expect said("first 9:00; every 5 until 10:30", ferry, 12).contains(
    "* Take any bus from the 9:00 to the 10:30, but not the 9:15 or every fourth bus after it. "
      + "This repeats every 20 minutes. Exception: you can also take the 9:35."
  )
}

test "a rule runs on through a change of ride, and skips a bus that misses the last ferry" {
  expect said(
    every_ten,
    half_hourly,
    5,
    "ride 15 from 10:00 until 10:05; ride 400 from 12:10 until 12:11",
  )
    .contains(
      "* Take the 9:10 or every third bus after it, up to the 14:40. This repeats every 30 minutes: "
        + "leave at :10 or :40 past the hour. Exception: don't take the 12:10. It misses the last ferry. Last"
    )
}

test "departures outside any rule are listed in their place" {
  ferry = "first 9:20; then 10:30; every 30 until 12:00; then 14:10; then 15:20"
  text = said(every_ten, ferry, 5)
  expect text.contains("* Take the 9:00. * Take the 10:10 or every third bus")
  expect text.contains("* Take the 13:50 or the 15:00. Last")
}

test "the last connection is stated even when nothing meets the limit" {
  expect said("first 23:50", "first 24:40", 1).ends_with(
    "No bus meets that waiting limit, which is less than the safety margin. Last connection: the "
      + "23:50 bus, for the 0:40 (next day) ferry. You wait 32 minutes, which is over the limit."
  )
}

test "a card says so if there's no connection at all" {
  expect said("first 9:00", "first 9:19", 10).ends_with(
    "No bus meets that waiting limit. Last connection: none. Every bus is too late for the last ferry."
  )
}

test "the last connection's paragraph ends with the earlier buses that miss, whatever the limit" {
  (until, warning) = each(
    ("9:11", "The 9:10 leaves earlier but misses"),
    ("9:21", "The 9:10 and the 9:20 leave earlier but miss"),
    ("9:31", "The 9:10, the 9:20 and the 9:30 leave earlier but miss"),
  )

  expect said(every_ten, "first 10:00", each(0, 10, 60), "ride 45 from 9:10 until {until}")
    .ends_with(". {warning} the last ferry.")
}

test "a slow bus after the last connection isn't named as missing it" {
  expect said(every_ten, "first 10:00", 30, "ride 45 from 9:30 until 9:41")
    .ends_with("Last connection: the 9:20 bus, for the 10:00 ferry. You wait 22 minutes.")
}

test "a period's line goes by its departures, and not by its own times" {
  transfer = bus_to_ferry(every_ten, half_hourly, periods: "ride 20 from 9:55 until 10:25")
  (hours, has_line) = each(
    ("9:00-10:00", false),
    ("9:00-10:01", true),
    ("10:01-10:10", false),
    ("10:20-11:00", true),
    ("10:21-11:00", false),
  )

  expect card_text(condense.card_for(Request(transfer, 10, Hours.read(hours)))).lines()[4]
    == if has_line {
      "From the 10:00 to the 10:20 bus, the ride takes 20 minutes."
    } else {
      ""
    }
}

test "the last connection and its warning are the whole day's, whatever the hours" {
  transfer = bus_to_ferry(every_ten, "first 10:00", periods: "ride 45 from 9:20 until 9:21")
  hours = Hours.read(each("0:00-1:00", "9:00-9:10", "9:30-9:50", "12:00-13:00"))
  expect card_text(condense.card_for(Request(transfer, 10, hours))).ends_with(
    "\n\nLast connection: the 9:40 bus, for the 10:00 ferry. You wait 2 minutes.\n"
      + "The 9:20 leaves earlier but misses the last ferry.\n"
  )
}
