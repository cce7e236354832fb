// Finds the closed elevators that are in a traveler's way, and writes each as `CLOSED ID NAME`.
import ./access { Access }
import ./ids { Id }
import ./search { Trip }
import ./town { Direction, Name, Town }

// `name` is that of the first of the elevator's segments that the traveler would ride.
pub data Closure { elevator: Id, name: Name }

// The closures on the shortest route that there would be if every elevator were open.
pub fn in_the_way(town: Town, trip: Trip) -> List<Closure> {
  require trip.from < town.places.size, trip.to < town.places.size

  closed = trip.access.closed_elevators
  if closed.is_empty() { return [] }  // This saves a search.

  all_open = Access { limits: trip.access.limits, closed_elevators: Set() }
  route = search.shortest_route(town, Trip { ..trip, access: all_open }) else return []
  along(town, closed, route)
}

fn along(town: Town, closed: Set<Text>, route: [Direction]) -> List<Closure> {
  var closures = List<Closure>(), met = Set<Text>()
  for direction in route {
    segment = town.segments[direction.segment]
    elevator = segment.elevator else continue
    if closed.has(elevator) and met.add(elevator) {
      closures.push(Closure { elevator, name: segment.name })
    }
  }

  closures
}

// Ends before the first line that doesn't fit in `room` bytes.
pub fn lines(closures: [Closure], room: Size) -> Text {
  var text = ""
  for closure in closures {
    next = line(closure)
    if text.size + next.size > room { break }
    text.add(next)
  }

  text
}

fn line(closure: Closure) -> Text {
  var text = "CLOSED {closure.elevator}"
  if not closure.name.is_empty() { text.add(" {closure.name}") }
  text + "\n"
}
