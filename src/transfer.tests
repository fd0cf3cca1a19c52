import ./helpers { bus_to_ferry }

const ferries = "first 1:00; every 30 until 2:00"

test "a passenger with exactly the margin catches the ferry, and one minute less waits for the next" {
  transfer = bus_to_ferry("first 0:00", ferries)
  expect transfer.trip(40) == Trip { leaves: 40, catches: 60, wait: 2 }
  expect transfer.trip(41) == Trip { leaves: 41, catches: 90, wait: 31 }
  expect transfer.trip(101) is none
}

test "the last connection is on the last bus that reaches any ferry" {
  transfer = bus_to_ferry("first 0:00; every 10 until 3:00", ferries)
  expect transfer.last_trip() == Trip { leaves: 100, catches: 120, wait: 2 }
}

test "the last connection needn't be to the last ferry" {
  expect bus_to_ferry("first 0:00", ferries).last_trip()
    == Trip { leaves: 0, catches: 60, wait: 42 }
}

test "there's no last connection if every bus is too late" {
  expect bus_to_ferry("first 1:41; then 47:59", ferries).last_trip() is none
}
