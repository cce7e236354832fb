// Finds the closed elevators that are in a traveler's way, and writes each as `CLOSED ID NAME`.
import ./access { Access }
import ./budgets { Budget }
import ./ids { Id }
import ./promises { has_route, is_route, is_shortest_route, rides, with_closed }
import ./search { Trip }
import ./town { Direction, Name, Town }

// `name` is that of the first of the elevator's segments that the traveler would ride.
pub data Closure { elevator: Id, name: Name }

// There's one for each segment at which the route first rides one of the closed elevators.
spec fn closures_on(town: Town, closed: Set<Text>, route: [Direction]) -> [Closure] {
  claim every closure in result {
    closed.has(closure.elevator) and rides(town, route, closure.elevator)
  }

  claim every elevator in closed {
    if rides(town, route, elevator) {
      any closure in result { closure.elevator == elevator }
    }
  }

  last = route.last() else return []
  before = route[..route.size - 1]
  if town.segments.get(last.segment) is some(segment)
      and segment.elevator is some(elevator)
      and closed.has(elevator)
      and not rides(town, before, elevator) {
    closures_on(town, closed, before) + [Closure { elevator, name: segment.name }]
  } else {
    closures_on(town, closed, before)
  }
}

pub spec fn are_in_the_way(town: Town, trip: Trip, closures: [Closure]) -> Bool {
  all_open = with_closed(trip, Set())
  if not has_route(town, all_open) { return closures.is_empty() }
  any route: promises.Route {
    is_shortest_route(town, all_open, route)
      and closures == closures_on(town, trip.access.closed_elevators, route)
  }
}

spec fn line_for(closure: Closure) -> [u8] {
  "CLOSED {closure.elevator}" + if closure.name.is_empty() { "\n" } else { " {closure.name}\n" }
}

spec fn text_of(closures: [Closure]) -> [u8] { closures.flat_map(closure => line_for(closure)) }

// The text has the closures' lines in order, as far as they fit.
pub spec fn lists(text: [u8], closures: [Closure], room: Int) -> Bool {
  text.size <= room and any count in 0..=closures.size {
    text == text_of(closures[..count])
      and (count == closures.size or text.size + line_for(closures[count]).size > room)
  }
}

// The closures on the shortest route that there would be if every elevator were open.
pub fn in_the_way(town: Town, trip: Trip, budget: Budget) -> List<Closure> {
  require trip.from < town.places.size, trip.to < town.places.size
  proved require not has_route(town, trip)
  claim if succeeds { are_in_the_way(town, trip, result) }

  // Each is closed, and is on a way to the destination that's within all of the limits.
  claim fails or every closure in result {
    trip.access.closed_elevators.has(closure.elevator) and any route: promises.Route {
      is_route(town, with_closed(trip, Set()), route) and rides(town, route, closure.elevator)
    }
  }

  // If there are none, it makes no difference which elevators reopen.
  claim if succeeds and result.is_empty() {
    every later: Set<Text> { not has_route(town, with_closed(trip, later)) }
  }

  closed = trip.access.closed_elevators
  if closed.is_empty() { return [] }  // This saves a search.

  all_open = Access { limits: trip.access.limits, closed_elevators: Set() }
  var meter = budget.start_meter()
  route = search.shortest_route(town, Trip { ..trip, access: all_open }, edit meter) else return []
  along(town, closed, route)
}

fn along(town: Town, closed: Set<Text>, route: [Direction]) -> List<Closure> {
  claim result == closures_on(town, closed, route)

  var closures = List<Closure>(), met = Set<Text>()
  for at, direction in route {
    invariant closures == closures_on(town, closed, route[..at])
    invariant every id: Text {
      met.has(id) == (closed.has(id) and rides(town, route[..at], id))
    }

    segment = town.segments[direction.segment]
    elevator = segment.elevator else continue
    if closed.has(elevator) and met.add(elevator) {
      closures.push(Closure { elevator, name: segment.name })
    }
  }

  closures
}

// Ends before the first line that doesn't fit in `room` bytes.
pub fn lines(closures: [Closure], room: Size) -> Text {
  claim lists(result, closures, room)

  var text = ""
  for at, closure in closures {
    invariant text == text_of(closures[..at]) and text.size <= room

    next = line(closure)
    if text.size + next.size > room { break }
    text.add(next)
  }

  text
}

fn line(closure: Closure) -> Text {
  claim result == line_for(closure)

  var text = "CLOSED {closure.elevator}"
  if not closure.name.is_empty() { text.add(" {closure.name}") }
  text + "\n"
}
