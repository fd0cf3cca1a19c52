// Puts a card into a passenger's words.
import unicode
import ./card { Card, Rule }
import ./clock { Hours, Time }
import ./english { all_of, one_of, ordinal }
import ./layout
import ./transfer { Period, Transfer }

// A sentence of advice, the notes below it, and the position of the first departure that it's
// about.
type Advice { at: Size, sentence: Text, notes: List<Text> = [] }

pub fn card_text(card: Card) -> Text {
  var body = ""
  for advice in advice_in_order(card) {
    body += layout.bullet(advice.sentence)
    for note in advice.notes { body += layout.paragraph(note, indent: 4) }
  }

  page(card, body)
}

// The same card, with a row for each departure that it recommends.
pub fn expanded_text(card: Card) -> Text {
  trips = card.expand()
  if trips.is_empty() { return page(card, "") }

  transfer = card.request.transfer
  var rows: List<List<Text>> = [
    [transfer.feeder.name, "Get off", "End of walk", transfer.onward.name, "Wait"],
  ]
  for trip in trips {
    gets_off = trip.leaves + transfer.ride_at(trip.leaves)
    times: List<Time> = [trip.leaves, gets_off, gets_off + transfer.walk, trip.catches]
    rows.push(times.map(time => clock.show(time)) + ["{trip.wait}"])
  }

  page(card, unicode.format_table(rows, [:right; 5]))
}

// The last connection always has a paragraph of its own, even if the advice covers it.
fn page(card: Card, body: Str) -> Text {
  transfer = card.request.transfer
  terms = "Wait at most {card.request.max_wait.with_noun("minute")} "
    + "(ride {transfer.ride}, walk {transfer.walk}, safety margin {transfer.margin})."
  var opening = layout.heading(transfer.title())
  if card.request.hours is some(hours) { opening += layout.paragraph(hours_sentence(hours)) }
  opening += layout.paragraph(terms)
  for period in transfer.periods.sorted_by(period => period.hours.from) {
    if period_sentence(card, period) is some(sentence) { opening += layout.paragraph(sentence) }
  }

  middle = if body.is_empty() { layout.paragraph(nothing_to_take(card)) } else { "{body}" }
  [opening, middle, layout.paragraph(last_connection(card))].join("\n")
}

fn hours_sentence(hours: Hours) -> Text {
  "This card is for leaving at or after {clock.show(hours.from)} "
    + "and before {clock.show(hours.until)}."
}

// Describes the whole period, unless none of its departures is in the card's hours.
fn period_sentence(card: Card, period: Period) -> Text? {
  proved require card.request.transfer.periods.has(period)

  transfer = card.request.transfer
  within = card.request.departures().filter(time => period.hours.has(time))
  if not within.any(time => card.request.asks_about(time)) { return none }
  which = match within {
    [first, .., last] => "From the {clock.show(first)} to the {clock.show(last)}"
    else => "On the {clock.show(within[0])}"
  }

  "{which} {transfer.feeder.vehicle}, the ride takes {period.ride.with_noun("minute")}."
}

fn nothing_to_take(card: Card) -> Text {
  feeder = card.request.transfer.feeder
  if not card.request.departures().any(time => card.request.asks_about(time)) {
    is_night_meant = feeder.schedule.night_departures()
      .any(time => card.request.asks_about(clock.watch_time(time)))
    hint = if is_night_meant { " Write times past midnight as 24:00 or later." } else { "" }
    return "No {feeder.vehicle} leaves in those hours.{hint}"
  }

  reason = if card.request.max_wait < card.request.transfer.margin {
    ", which is less than the safety margin"
  } else {
    ""
  }

  "No {feeder.vehicle} meets that waiting limit{reason}."
}

fn last_connection(card: Card) -> Text {
  feeder = card.request.transfer.feeder.vehicle
  onward = card.request.transfer.onward.vehicle
  trip =
    card.last else return "Last connection: none. Every {feeder} is too late for the last {onward}."
  warning = if trip.wait > card.request.max_wait { ", which is over the limit" } else { "" }
  "Last connection: the {clock.show(trip.leaves)} {feeder}, for the {clock.show(trip.catches)} {onward}. "
    + "You wait {trip.wait.with_noun("minute")}{warning}.{missed_warning(card)}"
}

// Without this, a passenger would take it that anything before the last connection works too.
fn missed_warning(card: Card) -> Text {
  if card.missed.is_empty() { return "" }
  times = card.missed.map(time => "the {clock.show(time)}")
  verbs = if times.size == 1 { "leaves earlier but misses" } else { "leave earlier but miss" }
  " The {all_of(times).trim_prefix("the ")} {verbs} the last {card.request.transfer.onward.vehicle}."
}

// Exceptions go below the rule that they fall within. Those between two rules share a sentence.
fn advice_in_order(card: Card) -> List<Advice> {
  var all = card.rules.map(rule => Advice {
    at: rule.first,
    sentence: rule_sentence(card, rule),
    notes: rule_notes(card, rule),
  })

  apart = card.exceptions.filter(at => not card.rules.any(rule => rule.spans(at)))
  for group in apart.chunks_by(at => card.rules.count(rule => rule.first < at)) {
    all.push(Advice { at: group[0], sentence: "Take {one_of(names(card, group))}." })
  }

  all.sorted_by(advice => advice.at)
}

fn rule_sentence(card: Card, rule: Rule) -> Text {
  proved require card.rules.has(rule)

  vehicle = card.request.transfer.feeder.vehicle
  any_between = "Take any {vehicle} from {name(card, rule.first)} to {name(card, rule.last)}"
  if rule.pattern.size == 1 { return "{any_between}." }

  named = names(card, rule.named())
  them = if named.size == 1 { "it" } else { "each of them" }
  series = one_of(named + ["every {ordinal(rule.pattern.size)} {vehicle} after {them}"])
  if rule.is_told_by_gaps() { return "{any_between}, but not {series}." }
  "Take {series}, up to {name(card, rule.last)}."
}

fn rule_notes(card: Card, rule: Rule) -> List<Text> {
  proved require card.rules.has(rule)

  var notes = List<Text>()
  if rule.pattern.size > 1 { notes.push(by_the_clock(card, rule)) }

  within = card.exceptions.filter(at => rule.spans(at))
  for at in within.filter(at => rule.covers(at)) { notes.push(skip_note(card, at)) }
  added = within.filter(at => not rule.covers(at))
  if not added.is_empty() {
    notes.push("Exception: you can also take {one_of(names(card, added))}.")
  }

  notes
}

fn skip_note(card: Card, at: Size) -> Text {
  proved require at < card.request.departures().size

  skip = "Exception: don't take {name(card, at)}."
  onward = card.request.transfer.onward.vehicle
  trip =
    card.request.transfer.trip(card.leaves(at)) else return "{skip} It misses the last {onward}."
  "{skip} You'd wait {trip.wait.with_noun("minute")} for the {clock.show(trip.catches)} {onward}."
}

// Gives the rule's cycle in minutes, for a passenger who would rather not count departures.
fn by_the_clock(card: Card, rule: Rule) -> Text {
  proved require card.rules.has(rule)

  repeats = "This repeats every {card.cycle_minutes(rule).with_noun("minute")}"
  marks = card.hour_marks(rule).map(minute => ":{minute.zero_pad(2)}")
  if marks.is_empty() { return "{repeats}." }

  verb = if rule.is_told_by_gaps() { "avoid" } else { "leave at" }
  "{repeats}: {verb} {one_of(marks)} past the hour."
}

fn name(card: Card, at: Size) -> Text {
  proved require at < card.request.departures().size

  "the {clock.show(card.leaves(at))}"
}

fn names(card: Card, positions: [Size]) -> List<Text> {
  proved require every at in positions { at < card.request.departures().size }

  positions.map(at => name(card, at))
}
