// Finds shortest routes by Dijkstra's algorithm, working back from the destination. The graph
// library's Search would do the same, but has no claims to show that it never misses a route.
part proofs/search

import ./access { Access }
import ./promises {
  bytes_to_rest, can_follow, can_send, distance, is_passable, is_rest, is_route, length_of,
  place_after,
}
import ./town { Direction, Meters, Town }
import ./wording

pub data Trip { from: Size, to: Size, access: Access }

// A way from `place` to the destination. The destination's own has no first step. `bytes` is the
// size of its directions as far as its first resting place, and is only counted if there's a
// `room`. `route` is all of its directions.
data Trail {
  place: Size,
  length: Meters,
  bytes: Size,
  first_step: Step?,
  route: ProofOnly<List<Direction>>,
}

// `onward` is the index of the settled trail that this step leads to.
data Step { direction: Direction, onward: Size }

fn is_shorter(a: Trail, b: Trail) -> Bool { a.length < b.length }

pub spec fn fits(town: Town, route: [Direction], room: Size?) -> Bool {
  if room is some(limit) { can_send(town, route, limit) } else { true }
}

// With a `room`, this only considers routes whose directions take at most that many bytes between
// resting places. A place can then be settled again, by a longer trail that takes fewer bytes.
pub fn shortest_route(town: Town, trip: Trip, room: Size? = none) -> List<Direction>? {
  require trip.from < town.places.size, trip.to < town.places.size
  claim if result is some(route) { is_route(town, trip, route) and fits(town, route, room) }

  // It misses no route, and none is shorter.
  claim every other: promises.Route {
    if is_route(town, trip, other) and fits(town, other, room) {
      result is some(route) and distance(town, route) <= distance(town, other)
    }
  }

  var fewest_bytes = List<Size?>.filled(town.places.size, none)  // of each place's settled trails
  var settled = List<Trail>(), queue = Heap<Trail>()
  queue.push(
    Trail { place: trip.to, length: 0, bytes: 0, first_step: none, route: proof_only([]) },
    is_shorter,
  )
  spec var reached = 0  // the length of the latest trail to leave the queue
  while queue.pop(is_shorter) is some(trail) {
    // Every trail is a real one.
    invariant are_sound(town, trip, room, settled, settled)
    invariant are_sound(town, trip, room, queue.items(), settled)

    // The search stops before it would settle the start.
    invariant every done in settled { done.place != trip.from }

    // Trails are settled from shortest to longest, and no way to extend one has been overlooked.
    invariant is_heap(queue.items(), is_shorter)
    invariant are_in_order(settled, reached, queue.items())
    invariant are_recorded(fewest_bytes, settled)
    invariant is_matched(trip.to, 0, 0, settled, queue.items())
    invariant are_extended(town, trip, room, settled.size, settled, queue.items())

    spec reached = trail.length.units
    if trail.place == trip.from {
      proof none_is_shorter(town, trip, room, settled, queue.items() + [trail], reached)
      return follow(town, trip, room, trail, settled)
    }

    if is_outdone(trail.bytes, fewest_bytes[trail.place]) { continue }
    fewest_bytes[trail.place] = trail.bytes
    onward = settled.size
    settled.push(trail)

    ways = town.ways_into[trail.place]
    for at, direction in ways {
      invariant are_sound(town, trip, room, queue.items(), settled)
      invariant are_in_order(settled, reached, queue.items())
      invariant are_extended(town, trip, room, onward, settled, queue.items())
      invariant every way in ways[..at] {
        is_tried(town, trip, room, trail, way, settled, queue.items())
      }

      if is_outdone(trail.bytes, fewest_bytes[direction.from]) { continue }
      if not trip.access.allows(town, direction) { continue }
      queue.push(trail.extended(town, Step { direction, onward }, room) else continue, is_shorter)
    }
  }

  prove every other: promises.Route {
    not (is_route(town, trip, other) and fits(town, other, room))
  } by {
    none_is_shorter(town, trip, room, settled, [], distance(town, other) + 1)
  }

  none
}

// Trails are settled from shortest to longest, so a later one can only be better by its bytes.
fn is_outdone(bytes: Size, fewest: Size?) -> Bool { fewest is some(earlier) and earlier <= bytes }

// The trail that takes `step` and then this one, unless it runs out of room.
fn Trail.extended(self, town: Town, step: Step, room: Size?) -> Trail? {
  direction = step.direction
  var bytes: Size = 0
  if room is some(limit) {
    needed = @bytes + wording.line(town, direction).size
    if needed > limit { return none }
    if not town.places[direction.from].is_resting_place { bytes = needed }
  }

  length = @length + town.segments[direction.segment].length
  Trail {
    place: direction.from,
    length,
    bytes,
    first_step: step,
    route: proof_only([direction] + @route),
  }
}

fn follow(town: Town, trip: Trip, room: Size?, trail: Trail, settled: [Trail]) -> List<Direction> {
  proved require trail.place == trip.from and is_sound(town, trip, room, trail, settled)
  proved require are_sound(town, trip, room, settled, settled)
  claim is_route(town, trip, result) and result == trail.route

  var route = List<Direction>(), here = trail
  while here.first_step is some(step) {
    invariant is_sound(town, trip, room, here, settled)
    invariant here.place == place_after(trip.from, route, route.size)
    invariant route + here.route == trail.route

    route.push(step.direction)
    here = settled[step.onward]
  }

  route
}
