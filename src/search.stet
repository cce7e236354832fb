// Finds shortest routes by Dijkstra's algorithm, working back from the destination. The graph
// library's Search would do the same, but has no claims to show that it never misses a route.
part proofs/search

import ./access { Access }
import ./promises { can_follow, has_route, is_passable, is_route, place_after }
import ./town { Direction, Meters, Town }
import ./wording

pub data Trip { from: Size, to: Size, access: Access }

// A way from `place` to the destination. The destination's own has no first step. `bytes` is the
// size of its directions as far as its first resting place, and is only counted if there's a
// `room`.
data Trail { place: Size, length: Meters, bytes: Size, first_step: Step? }

// `onward` is the index of the settled trail that this step leads to.
data Step { direction: Direction, onward: Size }

fn is_shorter(a: Trail, b: Trail) -> Bool { a.length < b.length }

// With a `room`, this only considers routes whose directions take at most that many bytes between
// resting places. A place can then be settled again, by a longer trail that takes fewer bytes.
pub fn shortest_route(town: Town, trip: Trip, room: Size? = none) -> List<Direction>? {
  require trip.from < town.places.size, trip.to < town.places.size
  claim if result is some(route) { is_route(town, trip, route) }
  claim if result is none and room is none { not has_route(town, trip) }

  var fewest_bytes = List<Size?>.filled(town.places.size, none)  // of each place's settled trails
  var settled = List<Trail>(), queue = Heap<Trail>()
  queue.push(Trail { place: trip.to, length: 0, bytes: 0, first_step: none }, is_shorter)
  while queue.pop(is_shorter) is some(trail) {
    // Every trail is a real one, and the search stops before it would settle the start.
    invariant are_sound(town, trip, settled, settled) and not is_settled(fewest_bytes, trip.from)
    invariant are_sound(town, trip, queue.items(), settled)
    invariant room is not none or misses_nothing(town, trip, fewest_bytes, queue.items(), none)

    if trail.place == trip.from { return follow(town, trip, trail, settled) }
    if is_outdone(trail.bytes, fewest_bytes[trail.place]) { continue }
    fewest_bytes[trail.place] = trail.bytes
    onward = settled.size
    settled.push(trail)

    ways = town.ways_into[trail.place]
    for at, direction in ways {
      invariant are_sound(town, trip, queue.items(), settled)
      invariant room is not none
        or misses_nothing(town, trip, fewest_bytes, queue.items(), trail.place)
      invariant room is not none or are_tried(town, trip, ways[..at], fewest_bytes, queue.items())

      if is_outdone(trail.bytes, fewest_bytes[direction.from]) { continue }
      if not trip.access.allows(town, direction) { continue }
      queue.push(trail.extended(town, Step { direction, onward }, room) else continue, is_shorter)
    }
  }

  prove if room is none { not has_route(town, trip) } by {
    no_route_enters(town, trip, fewest_bytes)
  }

  none
}

// Trails are settled from shortest to longest, so a later one can only be better by its bytes.
fn is_outdone(bytes: Size, fewest: Size?) -> Bool { fewest is some(earlier) and earlier <= bytes }

// The trail that takes `step` and then this one, unless it runs out of room.
fn Trail.extended(self, town: Town, step: Step, room: Size?) -> Trail? {
  direction = step.direction
  var bytes: Size = 0
  if room is some(limit) {
    needed = @bytes + wording.line(town, direction).size
    if needed > limit { return none }
    if not town.places[direction.from].is_resting_place { bytes = needed }
  }

  length = @length + town.segments[direction.segment].length
  Trail { place: direction.from, length, bytes, first_step: step }
}

fn follow(town: Town, trip: Trip, trail: Trail, settled: [Trail]) -> List<Direction> {
  proved require trail.place == trip.from and is_sound(town, trip, trail, settled)
  proved require are_sound(town, trip, settled, settled)
  claim is_route(town, trip, result)

  var route = List<Direction>(), here = trail
  while here.first_step is some(step) {
    invariant is_sound(town, trip, here, settled)
    invariant here.place == place_after(trip.from, route, route.size)

    route.push(step.direction)
    here = settled[step.onward]
  }

  route
}
