// Generates days whose ferries sail at any minutes past each hour, and needn't keep an interval.
import ./samples { each_hour }

pub type HourlyDay { gap: HourlyGap, first: Start, length: Length, sailings: Sailings }
type HourlyGap = Int where 1 <= it <= 60 and 60 % it == 0
type Start = Int where 0 <= it <= 90
type Length = Int where 60 <= it <= 300
type Sailings = List<PastTheHour> where 1 <= it.size <= 5
type PastTheHour = Int where 0 <= it <= 59

pub fn HourlyDay.buses(self) -> List<Int> {
  List.filled_by(@length / @gap + 1, at => 6 * 60 + @first + at * @gap)
}

// The ferries begin before the buses, and go on after them.
pub fn HourlyDay.ferries(self) -> List<Int> { each_hour(5, 14, @sailings) }
