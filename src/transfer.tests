import ./testing/samples { bus_to_ferry }

const ferries = "first 1:00; every 30 until 2:00"

test "a passenger with exactly the margin catches the ferry, and one minute less waits for the next" {
  transfer = bus_to_ferry("first 0:00", ferries)
  expect transfer.trip(40) == Trip { leaves: 40, catches: 60, wait: 2 }
  expect transfer.trip(41) == Trip { leaves: 41, catches: 90, wait: 31 }
  expect transfer.trip(101) is none
}

test "the last connection is on the last bus that reaches any ferry" {
  transfer = bus_to_ferry("first 0:00; every 10 until 3:00", ferries)
  expect transfer.last_trip() == Trip { leaves: 100, catches: 120, wait: 2 }
}

test "the last connection needn't be to the last ferry" {
  expect bus_to_ferry("first 0:00", ferries).last_trip()
    == Trip { leaves: 0, catches: 60, wait: 42 }
}

test "there's no last connection if every bus is too late" {
  expect bus_to_ferry("first 1:41; then 47:59", ferries).last_trip() is none
}

test "a departure takes the ride of the period that it leaves in, or else the plain one" {
  transfer = bus_to_ferry(
    "first 0:00; every 1 until 1:00",
    ferries,
    periods: "ride 5 from 0:20 until 0:30; ride 45 from 0:10 until 0:20",
  )

  expect [9, 10, 19, 20, 29, 30].map(leaves => transfer.ride_at(leaves)) == [14, 45, 45, 5, 5, 14]
  expect transfer.trip(19) == Trip { leaves: 19, catches: 90, wait: 22 }
  expect transfer.trip(20) == Trip { leaves: 20, catches: 60, wait: 31 }
}

test "the last connection may be later than buses that are too slow" {
  slow = bus_to_ferry(
    "first 0:00; every 10 until 3:00",
    ferries,
    periods: "ride 60 from 1:00 until 1:40",
  )
  expect slow.trip(each(60, 90)) is none
  expect slow.last_trip() == Trip { leaves: 100, catches: 120, wait: 2 }
}
