// Groups a card's rules and exceptions as a passenger is told them, by times and not by positions.
import ./card { Card, Rule }
import ./clock { Interval, Time }

pub type Advice = series(Series) | one_by_one(Times)

pub type Times = List<Time> where it.size > 0

// A rule, with the exceptions that fall within it. If nothing repeats, any departure will do.
pub data Series { first: Time, last: Time, repeat: Repeat?, skipped: List<Time>, added: List<Time> }

// The named departures come round again after `stride` departures, which take `minutes`. They're
// the ones to take, unless `is_avoided`.
pub data Repeat {
  named: List<Time>,
  is_avoided: Bool,
  stride: Size,
  minutes: Interval,
  hour_marks: List<Int>,
}

// Exceptions go with the rule that they fall within. Those between two rules make one list.
pub fn in_order(card: Card) -> List<Advice> {
  var all = card.rules.map(rule => Advice.series(series_of(card, rule)))
  apart = card.exceptions.filter(at => not card.rules.any(rule => rule.spans(at)))
  for group in apart.chunks_by(at => card.rules.count(rule => rule.first < at)) {
    all.push(:one_by_one(group.map(at => card.leaves(at))))
  }

  all.sort_by(advice => advice.start())
  all
}

fn Advice.start(self) -> Time {
  match self {
    :series(series) => series.first
    :one_by_one(times) => times[0]
  }
}

fn series_of(card: Card, rule: Rule) -> Series {
  proved require card.rules.has(rule)

  exceptions = card.exceptions.filter(at => rule.spans(at))
  Series {
    first: card.leaves(rule.first),
    last: card.leaves(rule.last),
    repeat: repeat_of(card, rule),
    skipped: exceptions.filter(at => rule.covers(at)).map(at => card.leaves(at)),
    added: exceptions.filter(at => not rule.covers(at)).map(at => card.leaves(at)),
  }
}

fn repeat_of(card: Card, rule: Rule) -> Repeat? {
  proved require card.rules.has(rule)

  if rule.pattern.size == 1 { return none }
  Repeat {
    named: rule.named().map(at => card.leaves(at)),
    is_avoided: rule.is_told_by_avoiding(),
    stride: rule.pattern.size,
    minutes: card.cycle_minutes(rule),
    hour_marks: card.hour_marks(rule),
  }
}
