// Puts a card into a passenger's words.
import unicode
import ./advice { Advice, Repeat, Series }
import ./card { Card }
import ./clock { Hours, Time }
import ./english { all_of, one_of, ordinal }
import ./layout
import ./transfer { Period, Transfer }

pub fn card_text(card: Card) -> Text {
  transfer = card.request.transfer
  var body = ""
  for piece in advice.in_order(card) {
    body += layout.bullet(instruction(transfer, piece))
    for note in notes(transfer, piece) { body += layout.paragraph(note, indent: 4) }
  }

  page(card, body)
}

// The same card, with a row for each departure that it recommends.
pub fn expanded_text(card: Card) -> Text {
  trips = card.expand()
  if trips.is_empty() { return page(card, "") }

  transfer = card.request.transfer
  var rows: List<List<Text>> = [
    [transfer.feeder.name, "Get off", "End of walk", transfer.onward.name, "Wait"],
  ]
  for trip in trips {
    gets_off = trip.leaves + transfer.ride_at(trip.leaves)
    times: List<Time> = [trip.leaves, gets_off, gets_off + transfer.walk, trip.catches]
    rows.push(times.map(time => clock.show(time)) + ["{trip.wait}"])
  }

  page(card, unicode.format_table(rows, [:right; 5]))
}

// The last connection always has a paragraph of its own, even if the advice covers it.
fn page(card: Card, body: Str) -> Text {
  transfer = card.request.transfer
  terms = "Wait at most {card.request.max_wait.with_noun("minute")} "
    + "(ride {transfer.ride}, walk {transfer.walk}, safety margin {transfer.margin})."
  var opening = layout.heading(transfer.title())
  if card.request.hours is some(hours) { opening += layout.paragraph(hours_sentence(hours)) }
  opening += layout.paragraph(terms)
  for period in transfer.periods.sorted_by(period => period.hours.from) {
    if period_sentence(card, period) is some(sentence) { opening += layout.paragraph(sentence) }
  }

  middle = if body.is_empty() { layout.paragraph(nothing_to_take(card)) } else { "{body}" }
  [opening, middle, layout.paragraph(last_connection(card))].join("\n")
}

fn hours_sentence(hours: Hours) -> Text {
  "This card is for leaving at or after {clock.show(hours.from)} "
    + "and before {clock.show(hours.until)}."
}

// Describes the whole period, unless none of its departures is in the card's hours.
fn period_sentence(card: Card, period: Period) -> Text? {
  proved require card.request.transfer.periods.has(period)

  transfer = card.request.transfer
  within = card.request.departures().filter(time => period.hours.has(time))
  if not within.any(time => card.request.asks_about(time)) { return none }
  which = match within {
    [first, .., last] => "From the {clock.show(first)} to the {clock.show(last)}"
    else => "On the {clock.show(within[0])}"
  }

  "{which} {transfer.feeder.vehicle}, the ride takes {period.ride.with_noun("minute")}."
}

fn nothing_to_take(card: Card) -> Text {
  feeder = card.request.transfer.feeder
  if not card.request.departures().any(time => card.request.asks_about(time)) {
    is_night_meant = feeder.schedule.night_departures()
      .any(time => card.request.asks_about(clock.watch_time(time)))
    hint = if is_night_meant { " Write times past midnight as 24:00 or later." } else { "" }
    return "No {feeder.vehicle} leaves in those hours.{hint}"
  }

  reason = if card.request.max_wait < card.request.transfer.margin {
    ", which is less than the safety margin"
  } else {
    ""
  }

  "No {feeder.vehicle} meets that waiting limit{reason}."
}

fn last_connection(card: Card) -> Text {
  feeder = card.request.transfer.feeder.vehicle
  onward = card.request.transfer.onward.vehicle
  trip =
    card.last else return "Last connection: none. Every {feeder} is too late for the last {onward}."
  warning = if trip.wait > card.request.max_wait { ", which is over the limit" } else { "" }
  "Last connection: the {clock.show(trip.leaves)} {feeder}, for the {clock.show(trip.catches)} {onward}. "
    + "You wait {trip.wait.with_noun("minute")}{warning}.{missed_warning(card)}"
}

// Without this, a passenger would take it that anything before the last connection works too.
fn missed_warning(card: Card) -> Text {
  if card.missed.is_empty() { return "" }
  times = card.missed.map(time => "the {clock.show(time)}")
  verbs = if times.size == 1 { "leaves earlier but misses" } else { "leave earlier but miss" }
  " The {all_of(times).trim_prefix("the ")} {verbs} the last {card.request.transfer.onward.vehicle}."
}

fn instruction(transfer: Transfer, piece: Advice) -> Text {
  match piece {
    :series(series) => series_instruction(series, transfer.feeder.vehicle)
    :one_by_one(times) => "Take {one_of(names(times))}."
  }
}

fn series_instruction(series: Series, vehicle: Str) -> Text {
  any_between = "Take any {vehicle} from {name(series.first)} to {name(series.last)}"
  repeat = series.repeat else return "{any_between}."

  them = if repeat.named.size == 1 { "it" } else { "each of them" }
  meant = one_of(names(repeat.named) + ["every {ordinal(repeat.stride)} {vehicle} after {them}"])
  if repeat.is_avoided { return "{any_between}, but not {meant}." }
  "Take {meant}, up to {name(series.last)}."
}

// Returns what goes below the instruction.
fn notes(transfer: Transfer, piece: Advice) -> List<Text> {
  :series(series) = piece else return []
  var all = List<Text>()
  if series.repeat is some(repeat) { all.push(by_the_clock(repeat)) }
  for leaves in series.skipped { all.push(skip_note(transfer, leaves)) }
  if not series.added.is_empty() {
    all.push("Exception: you can also take {one_of(names(series.added))}.")
  }

  all
}

// Gives a rule's cycle in minutes, for a passenger who would rather not count departures.
fn by_the_clock(repeat: Repeat) -> Text {
  repeats = "This repeats every {repeat.minutes.with_noun("minute")}"
  marks = repeat.hour_marks.map(minute => ":{minute.zero_pad(2)}")
  if marks.is_empty() { return "{repeats}." }

  verb = if repeat.is_avoided { "avoid" } else { "leave at" }
  "{repeats}: {verb} {one_of(marks)} past the hour."
}

fn skip_note(transfer: Transfer, leaves: Time) -> Text {
  skip = "Exception: don't take {name(leaves)}."
  onward = transfer.onward.vehicle
  trip = transfer.trip(leaves) else return "{skip} It misses the last {onward}."
  "{skip} You'd wait {trip.wait.with_noun("minute")} for {name(trip.catches)} {onward}."
}

fn name(leaves: Time) -> Text { "the {clock.show(leaves)}" }

fn names(times: [Time]) -> List<Text> { times.map(time => name(time)) }
