import ./request { Request }
import ./testing/samples { bus_to_ferry }

test "exceptions go with the rule that they fall within, and the others are listed in their place" {
  // Each ferry suits the bus that leaves 20 minutes before it.
  transfer = bus_to_ferry(
    "first 0:00; every 10 until 3:00",
    "first 0:20; then 0:40; then 1:10; then 1:20; then 2:10; then 2:50; then 3:20",
  )

  every_third = Rule { first: 2, last: 11, pattern: [true, false, false] }
  repeat = Repeat { named: [20], is_avoided: false, stride: 3, minutes: 30, hour_marks: [20, 50] }
  expect in_order(Card(Request(transfer, 5), [every_third])) == [
    :one_by_one([0]),
    :series(Series { first: 20, last: 110, repeat, skipped: [80], added: [60] }),
    :one_by_one([150, 180]),
  ]
}
