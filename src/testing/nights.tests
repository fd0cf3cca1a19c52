// Generates buses on both sides of midnight, at times that a watch would confuse.

// Each of 0:00, 0:30, 4:59 and 5:00 is here a day later too.
pub const night_times: List<Int> = [0, 30, 299, 300, 1439, 1440, 1470, 1739, 1740, 2879]

pub fn night_buses(has_bus: [Bool]) -> List<Int> {
  var buses = List<Int>()
  for at, time in night_times {
    if has_bus[at] { buses.push(time) }
  }

  buses
}
