// Chooses the rules that leave a passenger the least to remember. A poor choice here can make a
// card longer, but not wrong, since `Card.new` adds whatever exceptions the rules need.
import ./card { Card, Rule }
import ./clock { Interval, Time }
import ./cycle { Stride }
import ./request { Request }

// How hard each thing is to remember. With these, three departures in a pattern make a rule, and
// two don't. A departure to skip weighs most, since forgetting it means a long wait.
const rule_effort = 3
const time_effort = 2
const skip_effort = 3

// The easiest advice from some departure to the end of the hours, and the rule that starts there.
type Plan { effort: Int = 0, rule: Rule? = none }

pub fn card_for(take request: Request) -> Card {
  claim result.request == request
  claim result.last == request.transfer.last_trip()

  rules = easiest_rules(request)
  Card(request, rules)
}

// Plans backward from the end of the hours, so that each plan can build on the later ones.
fn easiest_rules(request: Request) -> List<Rule> {
  // Departures after the hours are cut off, so that they can't shape a pattern. Those before the
  // hours only keep the others in their positions, since a rule looks ahead from a good departure.
  all = request.departures()
  latest = all.find_last_where(leaves => request.asks_about(leaves)) else return []
  departures = all[..latest + 1]
  good = departures.map(leaves => request.should_take(leaves))
  feeder_gaps = gaps(departures)
  onward_gaps = Set.of(gaps(request.transfer.onward.schedule.departures))
  strides_by_gap = Map.of(Set.of(feeder_gaps).keys(), gap => (gap, strides(gap, onward_gaps)))

  var plans = List.filled(good.size + 1, Plan {})
  for first in reverse 0..good.size {
    invariant every plan in plans { 0 <= plan.effort <= time_effort * (good.size - first) }

    plans[first].effort = plans[first + 1].effort + if good[first] { time_effort } else { 0 }
    if not good[first] { continue }
    gap = feeder_gaps.get(first) else continue

    // "Any bus" can run on through a change of frequency. A rule that counts buses mustn't, or
    // counting them and going by the clock would disagree.
    try_rules(edit plans, good, first, 1)
    last_even =
      first + (feeder_gaps[first..].find_where(other => other != gap) else feeder_gaps.size - first)
    for stride in strides_by_gap[gap] {
      invariant every plan in plans { 0 <= plan.effort <= time_effort * (good.size - first) }

      try_rules(edit plans, good[..last_even + 1], first, stride)
    }
  }

  var rules = List<Rule>(), at = 0
  while at < good.size {
    if plans[at].rule is some(rule) {
      rules.push(rule)
      at = rule.last
    }

    at += 1
  }

  rules
}

fn gaps(departures: [Time]) -> List<Interval> {
  proved require every i in 1..departures.size { departures[i - 1] < departures[i] }

  var found = List<Interval>()
  for at in 1..departures.size { found.push(departures[at] - departures[at - 1]) }
  found
}

// Returns the cycles, in departures, that this feeder gap makes with the onward route, and an hour.
fn strides(feeder_gap: Interval, onward_gaps: Set<Interval>) -> List<Stride> {
  var found =
    Set.of(onward_gaps.map(onward_gap => cycle.length(feeder_gap, onward_gap))).keys().sorted()

  // An onward route can be the same each hour without any of its gaps showing it. The hour comes
  // last, so that it loses a tie to a cycle that the routes really make.
  if 60 % feeder_gap == 0 { found.push_unique(60 / feeder_gap) }
  found
}

// Tries repeating the `stride` departures from `first`, up to each later one, and keeps the result
// in `plans[first]` if it's easier than what's there.
fn try_rules(edit plans: List<Plan>, good: [Bool], first: Size, stride: Stride) {
  proved require first < good.size < plans.size and good[first]
  proved require every plan in plans { 0 <= plan.effort <= time_effort * plans.size }

  // A plan only ever gets easier.
  claim plans.size == (old plans).size
  claim every i, plan in plans { 0 <= plan.effort <= (old plans)[i].effort }

  if first + stride >= good.size { return }
  pattern = shortest_cycle(good[first..first + stride])
  rule = Rule { first, last: good.size - 1, pattern }
  named = rule.named()
  var effort =
    rule_effort + time_effort * (named.size + if rule.is_told_by_avoiding() { 1 } else { 0 })

  // It's only a pattern if each departure that it names comes round again.
  var earliest_last = first
  for at in named {
    earliest_last = max(earliest_last, next_repeat(good, at, pattern.size) else return)
  }

  var easiest = plans[first].effort, easiest_last: Size? = none
  for at in first + pattern.size..good.size {
    if effort >= easiest { break }
    if rule.covers(at) != good[at] {
      effort += if good[at] { time_effort } else { skip_effort }
    } else if good[at] and at >= earliest_last and effort + plans[at + 1].effort < easiest {
      easiest = effort + plans[at + 1].effort
      easiest_last = at
    }
  }

  if easiest_last is some(last) {
    plans[first] = Plan { effort: easiest, rule: Rule { ..rule, last } }
  }
}

// Returns the first departure, a whole number of cycles after `at`, that's as good or bad as it is.
fn next_repeat(good: [Bool], at: Size, stride: Stride) -> Size? {
  proved require at < good.size

  for later in at + stride..good.size by stride {
    if good[later] == good[at] { return later }
  }

  none
}

// Returns the shortest start of `marks` that gives them all when it's repeated.
fn shortest_cycle(marks: [Bool]) -> [Bool] {
  for size in 1..marks.size {
    if marks.size % size == 0 and marks[size..] == marks[..marks.size - size] {
      return marks[..size]
    }
  }

  marks
}
