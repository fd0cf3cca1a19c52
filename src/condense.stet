// Chooses the rules that leave a passenger the least to remember. A poor choice here can make a
// card longer, but not wrong, since `Card.new` adds whatever exceptions the rules need.
import ./card { Card, Rule }
import ./clock { Interval, Time }
import ./cycle { Stride }
import ./request { Request }

// How hard each thing is to remember. With these, three departures in a pattern make a rule, and
// two don't. A departure to skip weighs most, since forgetting it means a long wait.
const rule_effort = 3
const time_effort = 2
const skip_effort = 3

// The easiest advice from some departure to the end of the hours, and the rule that starts there.
type Plan { effort: Int = 0, rule: Rule? = none }

pub fn card_for(take request: Request) -> Card {
  claim result.request == request

  rules = easiest_rules(request)
  Card(request, rules)
}

fn easiest_rules(request: Request) -> List<Rule> {
  departures = departures_to_plan(request) else return []
  good = departures.map(leaves => request.should_take(leaves))
  feeder_gaps = gaps(departures)
  onward_gaps = gaps(request.transfer.onward.schedule.departures)
  rules_in(easiest_plans(good, feeder_gaps, strides_by_gap(feeder_gaps, onward_gaps)))
}

// Departures after the hours are cut off, so that they can't shape a pattern. Those before the
// hours only keep the others in their positions, since a rule looks ahead from a good departure.
fn departures_to_plan(request: Request) -> [Time]? {
  all = request.departures()
  latest = try all.find_last_where(leaves => request.asks_about(leaves))
  all[..latest + 1]
}

// Returns the minutes from each departure to the next.
fn gaps(departures: [Time]) -> List<Interval> {
  proved require every i in 1..departures.size { departures[i - 1] < departures[i] }

  var found = List<Interval>()
  for at in 1..departures.size { found.push(departures[at] - departures[at - 1]) }
  found
}

// Returns the strides that are worth trying where the feeder has each of its gaps.
fn strides_by_gap(feeder_gaps: [Interval], onward_gaps: [Interval]) -> Map<Interval, List<Stride>> {
  different = Set.of(onward_gaps)
  Map.of(Set.of(feeder_gaps).keys(), gap => (gap, strides_for(gap, different)))
}

// Returns the cycles that this feeder gap makes with the onward route, and with an hour.
fn strides_for(feeder_gap: Interval, onward_gaps: Set<Interval>) -> List<Stride> {
  var found =
    Set.of(onward_gaps.map(onward_gap => cycle.length(feeder_gap, onward_gap))).keys().sorted()

  // An onward route can be the same each hour without any of its gaps showing it. The hour comes
  // last, so that it loses a tie to a cycle that the routes really make.
  if 60 % feeder_gap == 0 { found.push_unique(60 / feeder_gap) }
  found
}

// Returns a plan for each departure, and an empty one for the end. It works backward, so that each
// plan can build on the later ones.
fn easiest_plans(
  good: [Bool],
  feeder_gaps: [Interval],
  strides: Map<Interval, List<Stride>>,
) -> List<Plan> {
  proved require feeder_gaps.size + 1 == good.size
  proved require every gap in feeder_gaps { strides.has(gap) }

  var plans = List.filled(good.size + 1, Plan {})
  for first in reverse 0..good.size {
    invariant every plan in plans { 0 <= plan.effort <= time_effort * (good.size - first) }

    // With no rule, a good departure is listed by itself.
    plans[first].effort = plans[first + 1].effort + if good[first] { time_effort } else { 0 }
    if not good[first] { continue }
    gap = feeder_gaps.get(first) else continue

    // "Any bus" can run on through a change of frequency. A rule that counts buses mustn't, or
    // counting them and going by the clock would disagree.
    try_rules(edit plans, good, first, 1)
    last_even = last_evenly_spaced(feeder_gaps, first)
    for stride in strides[gap] {
      invariant every plan in plans { 0 <= plan.effort <= time_effort * (good.size - first) }

      try_rules(edit plans, good[..last_even + 1], first, stride)
    }
  }

  plans
}

// Returns the last departure up to which the feeder keeps the gap that it has after `first`.
fn last_evenly_spaced(feeder_gaps: [Interval], first: Size) -> Size {
  proved require first < feeder_gaps.size

  (gap, later) = (feeder_gaps[first], feeder_gaps[first..])
  first + (later.find_where(other => other != gap) else later.size)
}

// Follows the plans from the first departure, going on from where each rule ends.
fn rules_in(plans: [Plan]) -> List<Rule> {
  var rules = List<Rule>(), at = 0
  while at < plans.size {
    if plans[at].rule is some(rule) {
      rules.push(rule)
      at = rule.last
    }

    at += 1
  }

  rules
}

// Tries repeating the `stride` departures from `first`, up to each later one, and keeps the result
// in `plans[first]` if it's easier than what's there.
fn try_rules(edit plans: List<Plan>, good: [Bool], first: Size, stride: Stride) {
  proved require first < good.size < plans.size and good[first]
  proved require every plan in plans { 0 <= plan.effort <= time_effort * plans.size }

  // A plan only ever gets easier.
  claim plans.size == (old plans).size
  claim every i, plan in plans { 0 <= plan.effort <= (old plans)[i].effort }

  if first + stride >= good.size { return }
  pattern = shortest_cycle(good[first..first + stride])
  rule = Rule { first, last: good.size - 1, pattern }
  named = rule.named()

  // A rule that names departures to avoid also says "any bus", which is one more thing to remember.
  to_remember = named.size + if rule.is_told_by_avoiding() { 1 } else { 0 }
  var effort = rule_effort + time_effort * to_remember

  // It's only a pattern if each departure that it names comes round again.
  var earliest_last = first
  for at in named {
    earliest_last = max(earliest_last, next_repeat(good, at, pattern.size) else return)
  }

  // Each exception adds to the effort. The rule may end on any good departure that it covers.
  var easiest = plans[first].effort, easiest_last: Size? = none
  for at in first + pattern.size..good.size {
    if effort >= easiest { break }
    if rule.covers(at) != good[at] {
      effort += if good[at] { time_effort } else { skip_effort }
    } else if good[at] and at >= earliest_last and effort + plans[at + 1].effort < easiest {
      easiest = effort + plans[at + 1].effort
      easiest_last = at
    }
  }

  if easiest_last is some(last) {
    plans[first] = Plan { effort: easiest, rule: Rule { ..rule, last } }
  }
}

// Returns the first departure, a whole number of cycles after `at`, that's as good or bad as it is.
fn next_repeat(good: [Bool], at: Size, stride: Stride) -> Size? {
  proved require at < good.size

  for later in at + stride..good.size by stride {
    if good[later] == good[at] { return later }
  }

  none
}

// Returns the shortest start of `marks` that gives them all when it's repeated.
fn shortest_cycle(marks: [Bool]) -> [Bool] {
  for size in 1..marks.size {
    if marks.size % size == 0 and marks[size..] == marks[..marks.size - size] {
      return marks[..size]
    }
  }

  marks
}
