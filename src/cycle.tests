import ./testing/days { Day }
import ./testing/samples { bus_to_ferry }

expect length(10, 30) == 3
expect length(20, 30) == 3
expect length(60, 20) == 1
expect length(7, 30) == 30
expect length(2878, 2879) == 2879

test "the day is divided where either frequency changes" {
  transfer = bus_to_ferry(
    "first 0:00; every 20 until 2:00; every 30 until 6:00",
    "first 1:00; every 30 until 3:00; every 60 until 5:00",
  )

  found = stretches(transfer).map(stretch => {
    service = match stretch.service {
      :steady(feeder, onward, _) => "{feeder.interval} to {onward.interval}"
      :irregular(_) => "irregular"
      :too_late => "too late"
    }

    "{service} {stretch.departures}"
  })

  expect found == [
    "irregular [0]",
    "20 to 30 [20, 40, 60, 80, 100]",
    "30 to 30 [120, 150]",
    "30 to 60 [180, 210, 240, 270]",
    "too late [300, 330, 360]",
  ]
}

test "in a steady stretch, two waits are equal just when they're whole cycles apart" (day: Day) {
  found = stretches(day.transfer())
  waits = day.facts().waits
  expect found.flat_map(stretch => stretch.departures.map(time => Int(time))) == day.buses()
  for stretch in found {
    expect stretch.departures.all(time => waits.has(time) != (stretch.service is :too_late))
    :steady(feeder, onward, _) = stretch.service else continue
    count = length(feeder.interval, onward.interval)
    seen = stretch.departures.map(time => waits[time])
    expect Set.of(seen.first_items(count)).size == min(count, seen.size)
    for at in count..seen.size {
      expect seen[at] == seen[at - count]
      expect stretch.departures[at] - stretch.departures[at - count] == count * feeder.interval
    }
  }
}
