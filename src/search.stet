// Finds shortest routes by Dijkstra's algorithm, working back from the destination. The graph
// library's Search would do the same, but has no claims to show that it never misses a route.
part proofs/search

import ./access { Access }
import ./promises { can_follow, has_route, is_passable, is_route, place_after }
import ./town { Direction, Meters, Town }

pub data Trip { from: Size, to: Size, access: Access }

// A way from `place` to the destination. The destination's own has no first step.
data Trail { place: Size, length: Meters, first_step: Step? }

// `onward` is the index of the settled trail that this step leads to.
data Step { direction: Direction, onward: Size }

fn is_shorter(a: Trail, b: Trail) -> Bool { a.length < b.length }

pub fn shortest_route(town: Town, trip: Trip) -> List<Direction>? {
  require trip.from < town.places.size, trip.to < town.places.size
  claim if result is some(route) { is_route(town, trip, route) } else { not has_route(town, trip) }

  var is_settled = List.filled(town.places.size, false)
  var settled = List<Trail>(), queue = Heap<Trail>()
  queue.push(Trail { place: trip.to, length: 0, first_step: none }, is_shorter)
  while queue.pop(is_shorter) is some(trail) {
    invariant is_settled.size == town.places.size and not is_settled[trip.from]
    invariant are_sound(town, trip, settled, settled)
      and are_sound(town, trip, queue.items(), settled)
    invariant is_found(trip.to, is_settled, queue.items())
    invariant every place, ways in town.ways_into {
      if is_settled[place] { are_tried(town, trip, ways, is_settled, queue.items()) }
    }

    if trail.place == trip.from { return follow(town, trip, trail, settled) }
    if is_settled[trail.place] { continue }
    is_settled[trail.place] = true
    onward = settled.size
    settled.push(trail)

    for at, direction in town.ways_into[trail.place] {
      invariant are_sound(town, trip, queue.items(), settled)
      invariant is_found(trip.to, is_settled, queue.items())
      invariant every place, ways in town.ways_into {
        if is_settled[place] and place != trail.place {
          are_tried(town, trip, ways, is_settled, queue.items())
        }
      }

      invariant are_tried(town, trip, town.ways_into[trail.place][..at], is_settled, queue.items())

      if is_settled[direction.from] or not trip.access.allows(town, direction) { continue }
      length = trail.length + town.segments[direction.segment].length
      queue.push(
        Trail { place: direction.from, length, first_step: Step { direction, onward } },
        is_shorter,
      )
    }
  }

  proof no_route_enters(town, trip, is_settled)
  none
}

fn follow(town: Town, trip: Trip, trail: Trail, settled: [Trail]) -> List<Direction> {
  proved require trail.place == trip.from and is_sound(town, trip, trail, settled)
  proved require are_sound(town, trip, settled, settled)
  claim is_route(town, trip, result)

  var route = List<Direction>(), here = trail
  while here.first_step is some(step) {
    invariant is_sound(town, trip, here, settled)
    invariant can_follow(town, trip.access, trip.from, route)
    invariant here.place == place_after(trip.from, route, route.size)

    route.push(step.direction)
    here = settled[step.onward]
  }

  route
}
