// Reads printed cards as a passenger would, knowing only the text and when the buses leave. The
// proofs stop at a card's rules, so this is what checks its words.
import ./card { Card }
import ./clock { Hours, Minutes }
import ./condense
import ./pages
import ./request { Request }
import ./testing/days { Day, DayHours }
import ./testing/hourly_days { HourlyDay }
import ./testing/model { Facts }
import ./testing/nights { night_buses, night_times }
import ./testing/phrases { number_after, sentences, times_in }
import ./testing/samples { bus_to_ferry, one_by_one, period_line }
import ./testing/sketches { Sketch, sketched_rules }
import ./transfer { Period }

// The buses that a rule spans, those that it names, and whether those are the ones to avoid.
type Series { buses: List<Int> = [], named: List<Int> = [], is_avoided: Bool = false }

fn read_series(sentence: Str, buses: [Int]) -> Series {
  times = times_in(sentence)
  if sentence.starts_with("Take any") {
    return Series {
      buses: buses.filter(bus => times[0] <= bus <= times[1]),
      named: times[2..],
      is_avoided: true,
    }
  }

  last = times.size - 1
  Series { buses: buses.filter(bus => times[0] <= bus <= times[last]), named: times[..last] }
}

fn Series.taken(self, is_meant: fn(Int) -> Bool) -> List<Int> {
  @buses.filter(bus => is_meant(bus) != @is_avoided)
}

fn Series.by_counting(self, stride: Int) -> List<Int> {
  var meant = Set<Int>()
  for start in @named {
    from = @buses.find(start) else panic("a named bus isn't in its rule")
    for at in from..@buses.size by stride { meant.add(@buses[at]) }
  }

  @taken(bus => meant.has(bus))
}

// Returns the opening, the advice and the last connection.
fn paragraphs(page: Str) -> (Text, Text, Text) {
  [opening, advice, last] = page.split_text("\n\n").list() else panic("not three parts: {page}")
  (opening, advice, last)
}

// Returns the buses that the advice says to take, and checks that its other remarks agree.
fn follow(advice: Str, facts: Facts) -> List<Int> {
  var taken = List<Int>(), series = Series {}, counted = List<Int>(), skipped = 0
  var named_minutes = List<Series>()
  for sentence in sentences(advice) {
    if sentence.starts_with("Take any") or sentence.contains("up to") {
      series = read_series(sentence, facts.buses)
      counted = if series.named.is_empty() {
        series.buses
      } else {
        series.by_counting(number_after("every", sentence))
      }

      taken.extend(counted)
    } else if sentence.starts_with("This repeats") {
      minutes = number_after("every", sentence)
      expect series.taken(bus => series.named.any(start => (bus - start) % minutes == 0)) == counted
      if sentence.ends_with("past the hour") {
        expect sentence.contains("avoid") == series.is_avoided
        expect series.taken(bus => sentence.contains(":{(bus % 60).zero_pad(2)}")) == counted
        for minute in 0..60 {
          if not sentence.contains(":{minute.zero_pad(2)}") { continue }
          buses = series.buses.filter(bus => bus % 60 == minute)
          named_minutes.push(Series { ..series, buses })
        }
      }
    } else if sentence.starts_with("Exception: don't") {
      skipped = times_in(sentence)[0]
      expect counted.has(skipped)
      taken.retain(bus => bus != skipped)
    } else if sentence.starts_with("You'd wait") {
      expect number_after("wait", sentence) == facts.waits[skipped]
      expect times_in(sentence) == [facts.ferry_for(skipped)] and sentence.ends_with(" ferry")
    } else if sentence == "It misses the last ferry" {
      expect not facts.waits.has(skipped)
    } else {
      expect sentence.starts_with("Take") or sentence.starts_with("Exception: you can also take")
      taken.extend(times_in(sentence))
    }
  }

  // What's said of each minute past the hour still holds for some bus, after all the exceptions.
  for named in named_minutes {
    expect named.buses.any(bus => taken.has(bus) != named.is_avoided)
  }

  taken.sorted()
}

fn reason_for_nothing(facts: Facts, max_wait: Int, hours: Hours?) -> Text {
  if hours is some(part) and facts.buses_in(part).is_empty() {
    night = facts.buses.filter(bus => 1440 <= bus < facts.buses[0] + 1440)
    if night.any(bus => part.from <= bus - 1440 < part.until) {
      "No bus leaves in those hours. Write times past midnight as 24:00 or later."
    } else {
      "No bus leaves in those hours."
    }
  } else if max_wait < facts.margin {
    "No bus meets that waiting limit, which is less than the safety margin."
  } else {
    "No bus meets that waiting limit."
  }
}

// A card has to lead to exactly the good buses, or else give the true reason that there are none.
fn check_advice(page: Str, facts: Facts, max_wait: Int, hours: Hours? = none) {
  advice = paragraphs(page).1
  good = facts.good(max_wait, hours)
  if good.is_empty() {
    expect advice.replace("\n", " ") == reason_for_nothing(facts, max_wait, hours)
  } else {
    expect follow(advice, facts) == good
  }
}

fn check_last_connection(page: Str, facts: Facts, max_wait: Int) {
  said = sentences(paragraphs(page).2)
  if facts.waits.keys().max() is some(bus) {
    expect said[0].starts_with("Last connection") and said[0].contains(" bus, for the ")
    expect times_in(said[0]) == [bus, facts.ferry_for(bus)] and said[0].ends_with(" ferry")
    expect number_after("wait", said[1]) == facts.waits[bus]
    expect said[1].contains("over the limit") == (facts.waits[bus] > max_wait)

    missed = facts.buses.filter(earlier => earlier < bus and not facts.waits.has(earlier))
    expect said.size == if missed.is_empty() { 2 } else { 3 }
    if said.get(2) is some(warning) {
      expect times_in(warning) == missed and warning.ends_with(" the last ferry")
    }
  } else {
    expect said[0] == "Last connection: none"
  }
}

test "a passenger who follows the printed card takes exactly the good buses" (day: Day) {
  facts = day.facts()
  for max_wait in [0, 5, 10, 17, 25, 50] {
    limit = Minutes(max_wait + day.margin)
    card = pages.card_text(condense.card_for(Request(day.transfer(), limit)))
    check_advice(card, facts, limit)
  }
}

test "the words are right for any rules, and not just the easiest" (
  day: Day,
  max_wait: u8,
  sketches: List<Sketch>,
) {
  facts = day.facts()
  limit = Minutes(max_wait % 45 + day.margin)
  page =
    pages.card_text(Card(Request(day.transfer(), limit), sketched_rules(facts, limit, sketches)))
  check_advice(page, facts, limit)
}

test "the printed last connection is the last bus that reaches a ferry" (day: Day, max_wait: u8) {
  card = condense.card_for(Request(day.transfer(), max_wait))
  for page in [pages.card_text(card), pages.expanded_text(card)] {
    check_last_connection(page, day.facts(), max_wait)
  }
}

test "a page states the limit, ride, walk and margin that it's based on" (day: Day, max_wait: u8) {
  card = condense.card_for(Request(day.transfer(), max_wait))
  for page in [pages.card_text(card), pages.expanded_text(card)] {
    opening = paragraphs(page).0.replace(")", " ")
    expect ["most", "(ride", "walk", "margin"].map(marker => number_after(marker, opening))
      == [Int(max_wait), day.ride, day.walk, day.margin]
  }
}

test "below its terms, a page gives each period's buses and ride, in time order" (day: Day) {
  card = condense.card_for(Request(day.transfer(), 10))
  for page in [pages.card_text(card), pages.expanded_text(card)] {
    said = sentences(paragraphs(page).0)[1..]
    expect said.size == day.periods().size
    for at, period in day.periods() {
      within = day.buses().filter(bus => period.hours.from <= bus < period.hours.until)
      ends = within.first_items(1) + within[1..].last_items(1)
      expect times_in(said[at]) == ends
      expect said[at].starts_with(if within.size == 1 { "On the" } else { "From the" })
      expect number_after("bus, the ride takes", said[at]) == period.ride
    }
  }
}

test "an expansion has a row for each good bus, with its true times" (day: Day, max_wait: u8) {
  facts = day.facts()
  listing = paragraphs(pages.expanded_text(condense.card_for(Request(day.transfer(), max_wait)))).1
  rows = listing.lines()
  if facts.good(max_wait).is_empty() {
    expect listing == reason_for_nothing(facts, max_wait, none)
    return
  }

  expect rows[0].words().list().join(" ") == "Bus Get off End of walk Ferry Wait"
  expect rows[1..].map(row => (times_in(row), row.cut_last(' ').1?.to_int()))
    == facts.good(max_wait).map(bus => {
      gets_off = bus + facts.rides[bus]
      times: List<Int> = [bus, gets_off, gets_off + day.walk, facts.ferry_for(bus)]
      (times, facts.waits.get(bus))
    })
}

test "a card for some hours, followed or expanded, gives exactly the good buses in them" (
  day: Day,
  sketch: DayHours,
) {
  (facts, hours) = (day.facts(), day.hours(sketch))
  for max_wait in [0, 5, 10, 17, 25, 50] {
    limit = Minutes(max_wait + day.margin)
    card = condense.card_for(Request(day.transfer(), limit, hours))
    (page, listing) = (pages.card_text(card), pages.expanded_text(card))
    check_advice(page, facts, limit, hours)
    expect paragraphs(listing).1.lines()[1..].map(row => times_in(row)[0])
      == facts.good(limit, hours)

    // The advice names no bus outside the hours, even to skip it. A wait's sentence names a ferry.
    for sentence in sentences(paragraphs(page).1).filter(said => not said.starts_with("You'd")) {
      expect times_in(sentence).all(bus => hours.from <= bus < hours.until)
    }

    check_last_connection(page, facts, limit)
    check_last_connection(listing, facts, limit)
  }
}

test "a page with nothing to take gives the true reason, for any hours" (has_bus: [Bool; 10]) {
  buses = night_buses(has_bus)
  if buses.is_empty() { return }
  ferries = [0]  // Every bus is too late for it.
  (transfer, facts) = (bus_to_ferry(one_by_one(buses), one_by_one(ferries)), Facts(buses, ferries))
  for at, from in night_times {
    for until in night_times[at + 1..] {
      hours = Hours { from, until }
      card = condense.card_for(Request(transfer, 10, hours))
      for page in [pages.card_text(card), pages.expanded_text(card)] {
        expect paragraphs(page).1.replace("\n", " ") == reason_for_nothing(facts, 10, hours)
      }
    }
  }
}

test "a page for some hours states them, and keeps the lines of periods with a bus in them" (
  day: Day,
  sketch: DayHours,
) {
  hours = day.hours(sketch)
  buses = day.buses().filter(bus => hours.from <= bus < hours.until)
  all_day = sentences(paragraphs(pages.card_text(condense.card_for(Request(day.transfer(), 10)))).0)
  var kept = List<Text>()
  for at, period in day.periods() {
    if buses.any(bus => period.hours.from <= bus < period.hours.until) {
      kept.push(all_day[at + 1])
    }
  }

  card = condense.card_for(Request(day.transfer(), 10, hours))
  for page in [pages.card_text(card), pages.expanded_text(card)] {
    said = sentences(paragraphs(page).0)
    expect times_in(said[0]) == [Int(hours.from), Int(hours.until)]
    expect said[1].starts_with("Wait at most") and said[2..] == kept
  }
}

// Generated days seldom stay steady for long, so this tries every pair of intervals over a night.
test "long steady services read back, for each pair of intervals" {
  (bus_gap, ferry_gap, limit) =
    (each(4, 5, 7, 10, 12, 15, 20, 45), each(15, 20, 25, 30, 60), each(6, 14, 24, 48))
  transfer = bus_to_ferry(
    "first 16:00; every {bus_gap} until 28:00",
    "first 16:25; every {ferry_gap} until 21:00; then 22:25; every {ferry_gap} until 27:30",
  )

  facts = Facts.for_routes_of(transfer)
  card = pages.card_text(condense.card_for(Request(transfer, limit)))
  check_advice(card, facts, limit)
  check_last_connection(card, facts, limit)
}

test "a card reads back, however the ferries are spaced in each hour" (day: HourlyDay) {
  (buses, ferries) = (day.buses(), day.ferries())
  transfer = bus_to_ferry(one_by_one(buses), one_by_one(ferries))
  facts = Facts(buses, ferries)
  for limit in [5, 10, 17, 25] {
    check_advice(pages.card_text(condense.card_for(Request(transfer, limit))), facts, limit)
  }
}

// Generated days seldom have a rule that runs past a bus which misses the last ferry.
test "a slow period at the end of the day reads back, wherever it falls" {
  (from, length, ride, limit) = (each(0..12), each(1, 10, 25), each(0, 30, 50), each(6, 14, 40))
  period = Period {
    ride,
    hours: Hours { from: 1350 + 10 * from, until: 1350 + 10 * from + length },
  }

  transfer = bus_to_ferry(
    "first 20:00; every 10 until 25:00",
    "first 20:30; every 20 until 24:30",
    periods: period_line(period),
  )

  facts = Facts.for_routes_of(transfer, [period])
  card = pages.card_text(condense.card_for(Request(transfer, limit)))
  check_advice(card, facts, limit)
  check_last_connection(card, facts, limit)
}
