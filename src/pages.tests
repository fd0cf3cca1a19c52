import ./clock { Hours }
import ./condense
import ./testing/samples { bus_to_ferry, every_ten, half_hourly }

test "an expansion gives each bus its own ride" {
  transfer =
    bus_to_ferry("first 9:00; then 9:10", half_hourly, periods: "ride 23 from 9:00 until 9:10")
  expect expanded_text(condense.card_for(Request(transfer, 5)))
    .contains("9:00     9:23         9:27   9:30     3\n9:10     9:24         9:28   9:30     2\n")
}

test "each period has its own line, which wraps, even if the ride doesn't change" {
  transfer = bus_to_ferry(
    "first 23:30; every 30 until 25:00",
    "first 26:00",
    periods: "ride 14 from 24:00 until 30:00; ride 14 from 0:00 until 24:00",
  )

  expect card_text(condense.card_for(Request(transfer, 10))).lines()[3..7] == [
    "On the 23:30 bus, the ride takes 14 minutes.",
    "From the 0:00 (next day) to the 1:00 (next day) bus, the ride takes 14",
    "minutes.",
    "",
  ]
}

test "the hours have a line above the terms, which wraps" {
  card = condense.card_for(Request(bus_to_ferry(every_ten, half_hourly), 10, Hours {
    from: 1440,
    until: 1530,
  }))

  expect each(card_text(card), expanded_text(card)).lines()[2..7] == [
    "This card is for leaving at or after 0:00 (next day) and before 1:30",
    "(next day).",
    "Wait at most 10 minutes (ride 14, walk 4, safety margin 2).",
    "",
    "No bus leaves in those hours.",
  ]
}
