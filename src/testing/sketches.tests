// Generates rules for a day. Those that are generated directly almost never fit one.
import /src/card { Rule }
import ./model { Facts }

// The makings of a rule.
pub type Sketch { passed_over: Few, length: Few, marks: Marks }
type Few = Int where 0 <= it <= 20
type Marks = List<Bool> where it.size <= 6

// Returns rules that each run from one good bus to another, with any pattern in between.
pub fn sketched_rules(facts: Facts, max_wait: Int, sketches: [Sketch]) -> List<Rule> {
  good = facts.good(max_wait).filter_map(bus => facts.buses.find(bus))
  var rules = List<Rule>(), next = 0
  for sketch in sketches {
    first = good.get(next + sketch.passed_over) else break
    next = min(next + sketch.passed_over + 1 + sketch.length, good.size - 1)
    last = good[next]
    var pattern: List<Bool> = [true]
    pattern.extend(sketch.marks)
    pattern[(last - first) % pattern.size] = true
    rules.push(Rule { first, last, pattern })
  }

  rules
}
