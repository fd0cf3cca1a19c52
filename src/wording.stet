// The sentences of a card, in a passenger's words.
import ./advice { Advice, Repeat, Series }
import ./card { Card }
import ./clock { Hours, Time }
import ./english { all_of, capitalized, one_of, ordinal }
import ./request { Request }
import ./transfer { Period, Transfer }

pub fn hours_sentence(hours: Hours) -> Text {
  "This card is for leaving at or after {clock.show(hours.from)} "
    + "and before {clock.show(hours.until)}."
}

pub fn terms(request: Request) -> Text {
  transfer = request.transfer
  "Wait at most {request.max_wait.with_noun("minute")} "
    + "(ride {transfer.ride}, walk {transfer.walk}, safety margin {transfer.margin})."
}

// Describes the whole period, unless none of its departures is in the card's hours.
pub fn period_sentence(request: Request, period: Period) -> Text? {
  proved require request.transfer.periods.has(period)

  within = request.departures().filter(time => period.hours.has(time))
  if not within.any(time => request.asks_about(time)) { return none }
  which = match within {
    [first, .., last] => "From {name(first)} to {name(last)}"
    else => "On {name(within[0])}"
  }

  "{which} {request.transfer.feeder.vehicle}, the ride takes {period.ride.with_noun("minute")}."
}

// Says why a card recommends nothing.
pub fn nothing_to_take(request: Request) -> Text {
  feeder = request.transfer.feeder
  if not request.departures().any(time => request.asks_about(time)) {
    is_night_meant =
      feeder.schedule.night_departures().any(time => request.asks_about(clock.watch_time(time)))
    hint = if is_night_meant { " Write times past midnight as 24:00 or later." } else { "" }
    return "No {feeder.vehicle} leaves in those hours.{hint}"
  }

  is_below_margin = request.max_wait < request.transfer.margin
  reason = if is_below_margin { ", which is less than the safety margin" } else { "" }
  "No {feeder.vehicle} meets that waiting limit{reason}."
}

pub fn instruction(transfer: Transfer, piece: Advice) -> Text {
  match piece {
    :series(series) => series_instruction(series, transfer.feeder.vehicle)
    :one_by_one(times) => "Take {one_of(names(times))}."
  }
}

fn series_instruction(series: Series, vehicle: Str) -> Text {
  any_between = "Take any {vehicle} from {name(series.first)} to {name(series.last)}"
  repeat = series.repeat else return "{any_between}."

  them = if repeat.named.size == 1 { "it" } else { "each of them" }
  meant = one_of(names(repeat.named) + ["every {ordinal(repeat.stride)} {vehicle} after {them}"])
  if repeat.is_avoided { return "{any_between}, but not {meant}." }
  "Take {meant}, up to {name(series.last)}."
}

// Returns what goes below the instruction.
pub fn notes(transfer: Transfer, piece: Advice) -> List<Text> {
  :series(series) = piece else return []
  var all = List<Text>()
  if series.repeat is some(repeat) { all.push(by_the_clock(repeat)) }
  for leaves in series.skipped { all.push(skip_note(transfer, leaves)) }
  if not series.added.is_empty() {
    all.push("Exception: you can also take {one_of(names(series.added))}.")
  }

  all
}

// Gives a rule's cycle in minutes, for a passenger who would rather not count departures.
fn by_the_clock(repeat: Repeat) -> Text {
  repeats = "This repeats every {repeat.minutes.with_noun("minute")}"
  marks = repeat.hour_marks.map(minute => ":{minute.zero_pad(2)}")
  if marks.is_empty() { return "{repeats}." }

  verb = if repeat.is_avoided { "avoid" } else { "leave at" }
  "{repeats}: {verb} {one_of(marks)} past the hour."
}

fn skip_note(transfer: Transfer, leaves: Time) -> Text {
  skip = "Exception: don't take {name(leaves)}."
  onward = transfer.onward.vehicle
  trip = transfer.trip(leaves) else return "{skip} It misses the last {onward}."
  "{skip} You'd wait {trip.wait.with_noun("minute")} for {name(trip.catches)} {onward}."
}

pub fn last_connection(card: Card) -> Text {
  feeder = card.request.transfer.feeder.vehicle
  onward = card.request.transfer.onward.vehicle
  trip =
    card.last else return "Last connection: none. Every {feeder} is too late for the last {onward}."
  over = if trip.wait > card.request.max_wait { ", which is over the limit" } else { "" }
  said = "Last connection: {name(trip.leaves)} {feeder}, for {name(trip.catches)} {onward}. "
    + "You wait {trip.wait.with_noun("minute")}{over}."
  if card.missed.is_empty() { said } else { "{said} {missed_warning(card.missed, onward)}" }
}

// Without this, a passenger would take it that anything before the last connection works too.
fn missed_warning(missed: [Time], onward: Str) -> Text {
  proved require missed.size > 0

  verbs = if missed.size == 1 { "leaves earlier but misses" } else { "leave earlier but miss" }
  capitalized("{all_of(names(missed))} {verbs} the last {onward}.")
}

fn name(leaves: Time) -> Text { "the {clock.show(leaves)}" }

fn names(times: [Time]) -> List<Text> { times.map(time => name(time)) }
