// Reads a timetable file. README.md describes the format.
part timetable/lines, timetable/values, timetable/routes
part timetable/connections, timetable/periods, timetable/meaning

import unicode
import ./clock { Hours, Interval, Minutes, Time }
import ./schedule { Part, Route, Schedule, Spell }
import ./transfer { Period, Transfer, are_sound }

pub data Timetable { routes: Map<Text, Route>, transfers: List<Transfer> }

pub data Mistake { line: Int, message: Text }

pub fn parse(input: [u8]) -> Timetable {
  // An accepted timetable is just what its lines say.
  claim if succeeds {
    divide(sections(lines_of(input)), lines_of(input))
      and give_timetable(sections(lines_of(input)), result)
  }

  all = sections(lines_of(input))
  route_sections = all.filter(section => section.heading.keyword == "route")
  var routes = Map<Text, Route>()
  for at, section in route_sections {
    invariant routes.size == at
    invariant every done in route_sections[..at] {
      routes.get(done.heading.value) is some(route) and done.gives_route(route)
    }

    route = section.route()
    if routes.has(route.name) {
      fail section.heading.mistake("there's already a route named {route.name}")
    }

    routes[route.name] = route
  }

  connections = all.filter(section => section.heading.keyword == "connect")
  Timetable { transfers: connections.map(section => section.transfer(routes)), routes }
}
