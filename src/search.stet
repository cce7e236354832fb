// Finds shortest routes by Dijkstra's algorithm, working back from the destination.
import ./access { Access }
import ./town { Direction, Meters, Town }

pub data Trip { from: Size, to: Size, access: Access }

// A way from `place` to the destination. The destination's own has no first step.
data Trail { place: Size, length: Meters, first_step: Step? }

// `onward` is the index of the settled trail that this step leads to.
data Step { direction: Direction, onward: Size }

fn is_shorter(a: Trail, b: Trail) -> Bool { a.length < b.length }

pub fn shortest_route(town: Town, trip: Trip) -> List<Direction>? {
  require trip.from < town.places.size, trip.to < town.places.size

  var is_settled = List.filled(town.places.size, false)
  var settled = List<Trail>(), queue = Heap<Trail>()
  queue.push(Trail { place: trip.to, length: 0, first_step: none }, is_shorter)
  while queue.pop(is_shorter) is some(trail) {
    if trail.place == trip.from { return follow(trail, settled) }
    if is_settled[trail.place] { continue }
    is_settled[trail.place] = true
    onward = settled.size
    settled.push(trail)

    for direction in town.ways_into[trail.place] {
      if is_settled[direction.from] or not trip.access.allows(town, direction) { continue }
      length = trail.length + town.segments[direction.segment].length
      queue.push(
        Trail { place: direction.from, length, first_step: Step { direction, onward } },
        is_shorter,
      )
    }
  }

  none
}

fn follow(trail: Trail, settled: [Trail]) -> List<Direction> {
  var route = List<Direction>(), here = trail
  while here.first_step is some(step) {
    route.push(step.direction)
    here = settled[step.onward]
  }

  route
}
