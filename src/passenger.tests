// Reads printed cards as a passenger would, knowing only the text and when the buses leave. The
// proofs stop at a card's rules, so this is what checks its words.
import ./clock { Minutes }
import ./condense
import ./helpers { Day, bus_to_ferry }
import ./reading { number_after, sentences, times_in }
import ./wording

// The buses that a rule spans, those that it names, and whether those are the ones to avoid.
type Series { buses: List<Int> = [], named: List<Int> = [], is_avoided: Bool = false }

fn read_series(sentence: Str, buses: [Int]) -> Series {
  times = times_in(sentence)
  if sentence.starts_with("Take any") {
    return Series {
      buses: buses.filter(bus => times[0] <= bus <= times[1]),
      named: times[2..],
      is_avoided: true,
    }
  }

  last = times.size - 1
  Series { buses: buses.filter(bus => times[0] <= bus <= times[last]), named: times[..last] }
}

fn Series.taken(self, is_meant: fn(Int) -> Bool) -> List<Int> {
  @buses.filter(bus => is_meant(bus) != @is_avoided)
}

fn Series.by_counting(self, stride: Int) -> List<Int> {
  var meant = Set<Int>()
  for start in @named {
    from = @buses.find(start) else panic("a named bus isn't in its rule")
    for at in from..@buses.size by stride { meant.add(@buses[at]) }
  }

  @taken(bus => meant.has(bus))
}

// Returns the buses that the card says to take, and checks that its other remarks agree.
fn follow(card: Str, buses: [Int], waits: Map<Int, Int>) -> List<Int> {
  var taken = List<Int>(), series = Series {}, counted = List<Int>(), skipped = 0
  for sentence in sentences(card) {
    if sentence.starts_with("Take any") or sentence.contains("up to") {
      series = read_series(sentence, buses)
      counted = if series.named.is_empty() {
        series.buses
      } else {
        series.by_counting(number_after("every", sentence))
      }

      taken.extend(counted)
    } else if sentence.starts_with("This repeats") {
      minutes = number_after("every", sentence)
      expect series.taken(bus => series.named.any(start => (bus - start) % minutes == 0)) == counted
      if sentence.ends_with("past the hour") {
        expect sentence.contains("avoid") == series.is_avoided
        expect series.taken(bus => sentence.contains(":{(bus % 60).zero_pad(2)}")) == counted
      }
    } else if sentence.starts_with("Exception: don't") {
      skipped = times_in(sentence)[0]
      expect counted.has(skipped)
      taken.retain(bus => bus != skipped)
    } else if sentence.starts_with("You'd wait") {
      expect number_after("wait", sentence) == waits[skipped]
    } else if sentence.starts_with("Take") or sentence.starts_with("Exception: you can also") {
      taken.extend(times_in(sentence))
    }
  }

  taken.sorted()
}

test "a passenger who follows the printed card takes exactly the good buses" (day: Day) {
  waits = day.waits()
  buses = day.buses()
  for max_wait in [0, 5, 10, 17, 25, 50] {
    limit = Minutes(max_wait + day.margin)
    card = wording.card_text(condense.card_for(day.transfer(), limit))
    expect follow(card, buses, waits) == waits.keys().filter(bus => waits[bus] <= limit)
  }
}

test "the printed last connection is the last bus that reaches a ferry" (day: Day, max_wait: u8) {
  card = wording.card_text(condense.card_for(day.transfer(), max_wait))
  [.., last] = card.split_text("\n\n").list() else panic("the card is empty")
  said = sentences(last)
  waits = day.waits()
  if waits.keys().max() is some(bus) {
    expect said[0].starts_with("Last connection")
    expect times_in(said[0]) == [bus, bus + day.ride + day.walk + waits[bus]]
    expect number_after("wait", said[1]) == waits[bus]
    expect said[1].contains("over the limit") == (waits[bus] > max_wait)
  } else {
    expect said[0] == "Last connection: none"
  }
}

// Generated days seldom stay steady for long, so this tries every pair of intervals over a night.
test "long steady services read back, for each pair of intervals" {
  (bus_gap, ferry_gap, limit) =
    (each(4, 5, 7, 10, 12, 15, 20, 45), each(15, 20, 25, 30, 60), each(6, 14, 24, 48))
  transfer = bus_to_ferry(
    "first 16:00; every {bus_gap} until 28:00",
    "first 16:25; every {ferry_gap} until 21:00; then 22:25; every {ferry_gap} until 27:30",
  )

  buses = transfer.feeder.schedule.departures.map(time => Int(time))
  waits = helpers.waits(buses, transfer.onward.schedule.departures.map(time => Int(time)), 18, 2)
  card = wording.card_text(condense.card_for(transfer, limit))
  expect follow(card, buses, waits) == waits.keys().filter(bus => waits[bus] <= limit)
}
