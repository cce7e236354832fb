// Finds shortest routes by A*, working back from the destination. The graph library's Search would
// do the same, but has no claims to show that it never misses a route.
part proofs/search

import ./access { Access }
import ./bounds { are_bounds, Bounds }
import ./promises {
  bytes_to_rest, can_follow, can_send, distance, is_passable, is_rest, is_route, length_of,
  place_after,
}
import ./town { Direction, Meters, Town }
import ./wording

pub data Trip { from: Size, to: Size, access: Access }

// A way from `place` to the destination. The destination's own has no first step. `bytes` is the
// size of its directions as far as its first resting place, and is only counted if there's a
// `room`. No route that ends with this trail is shorter than `estimate`, in centimeters. `route` is
// all of its directions.
data Trail {
  place: Size,
  length: Meters,
  estimate: Int,
  bytes: Size,
  first_step: Step?,
  route: ProofOnly<List<Direction>>,
}

// `onward` is the index of the settled trail that this step leads to.
data Step { direction: Direction, onward: Size }

fn is_likelier(a: Trail, b: Trail) -> Bool { a.estimate < b.estimate }

pub spec fn fits(town: Town, route: [Direction], room: Size?) -> Bool {
  if room is some(limit) { can_send(town, route, limit) } else { true }
}

// With a `room`, this only considers routes whose directions take at most that many bytes between
// resting places. A place can then be settled again, by a longer trail that takes fewer bytes.
// That can happen dozens of times, so bounds on the way before each place keep the trails few.
pub fn shortest_route(town: Town, trip: Trip, room: Size? = none) -> List<Direction>? {
  require trip.from < town.places.size, trip.to < town.places.size
  claim if result is some(route) { is_route(town, trip, route) and fits(town, route, room) }

  // It misses no route, and none is shorter.
  claim every other: promises.Route {
    if is_route(town, trip, other) and fits(town, other, room) {
      result is some(route) and distance(town, route) <= distance(town, other)
    }
  }

  length_before = if room is none { Bounds.zero() } else { bounds.survey(town, trip, :length) }
  var bytes_before = Bounds.zero()
  var fewest_bytes = List<Size?>.filled(town.places.size, none)  // of each place's settled trails
  var settled = List<Trail>(), queue = Heap<Trail>()
  queue.push(
    Trail {
      place: trip.to,
      length: 0,
      estimate: length_before.at(trip.to),
      bytes: 0,
      first_step: none,
      route: proof_only([]),
    },
    is_likelier,
  )
  spec var reached = 0  // the estimate of the latest trail to leave the queue
  while queue.pop(is_likelier) is some(trail) {
    // Every trail is a real one.
    invariant are_sound(town, trip, room, settled, settled)
    invariant are_sound(town, trip, room, queue.items(), settled)

    // The search stops before it would settle the start.
    invariant every done in settled { done.place != trip.from }

    // Trails are settled in order of their estimates, and no way to extend one has been overlooked.
    invariant is_heap(queue.items(), is_likelier)
    invariant are_in_order(length_before, settled, reached, queue.items())
    invariant are_recorded(fewest_bytes, settled)
    invariant is_matched(trip.to, 0, 0, settled, queue.items())
    invariant are_extended(town, trip, room, settled.size, settled, queue.items())
    invariant if room is some(limit) { are_bounds(town, trip, :bytes(limit), bytes_before) }

    spec reached = trail.estimate
    if trail.place == trip.from {
      proof none_is_shorter(
        town,
        trip,
        room,
        length_before,
        settled,
        queue.items() + [trail],
        reached,
      )
      return follow(town, trip, room, trail, settled)
    }

    if is_outdone(trail.bytes, fewest_bytes[trail.place]) { continue }
    fewest_bytes[trail.place] = trail.bytes
    onward = settled.size
    settled.push(trail)

    // This survey may cover the whole map, so it waits until the search has done as much work.
    if room is some(limit) and settled.size == town.places.size {
      bytes_before = bounds.survey(town, trip, :bytes(limit))
    }

    ways = town.ways_into[trail.place]
    for at, direction in ways {
      invariant are_sound(town, trip, room, queue.items(), settled)
      invariant are_in_order(length_before, settled, reached, queue.items())
      invariant are_extended(town, trip, room, onward, settled, queue.items())
      invariant every way in ways[..at] {
        is_tried(town, trip, room, trail, way, settled, queue.items())
      }

      if is_outdone(trail.bytes, fewest_bytes[direction.from]) { continue }
      if not trip.access.allows(town, direction) { continue }
      next = trail.extended(town, Step { direction, onward }, room, length_before, bytes_before)
        else continue
      if not is_outdone(next.bytes, fewest_bytes[next.place]) { queue.push(next, is_likelier) }
    }
  }

  prove every other: promises.Route {
    not (is_route(town, trip, other) and fits(town, other, room))
  } by {
    none_is_shorter(town, trip, room, length_before, settled, [], distance(town, other) + 1)
  }

  none
}

// A place's trails are settled from shortest to longest, so a later one can only be better by its
// bytes.
fn is_outdone(bytes: Size, fewest: Size?) -> Bool { fewest is some(earlier) and earlier <= bytes }

// The trail that takes `step` and then this one, unless there can't be room for it.
fn Trail.extended(
  self,
  town: Town,
  step: Step,
  room: Size?,
  length_before: Bounds,
  bytes_before: Bounds,
) -> Trail? {
  proved require promises.is_on_map(town.segments, step.direction)

  direction = step.direction
  var bytes: Size = 0
  if room is some(limit) {
    needed = @bytes + town.line_size(direction)
    if bytes_before.at(direction.from) + needed > limit { return none }
    if not town.places[direction.from].is_resting_place { bytes = needed }
  }

  length = @length + town.segments[direction.segment].length
  Trail {
    place: direction.from,
    length,
    estimate: length_before.at(direction.from) + length.units,
    bytes,
    first_step: step,
    route: proof_only([direction] + @route),
  }
}

fn follow(town: Town, trip: Trip, room: Size?, trail: Trail, settled: [Trail]) -> List<Direction> {
  proved require trail.place == trip.from and is_sound(town, trip, room, trail, settled)
  proved require are_sound(town, trip, room, settled, settled)
  claim is_route(town, trip, result) and result == trail.route

  var route = List<Direction>(), here = trail
  while here.first_step is some(step) {
    invariant is_sound(town, trip, room, here, settled)
    invariant here.place == place_after(trip.from, route, route.size)
    invariant route + here.route == trail.route

    route.push(step.direction)
    here = settled[step.onward]
  }

  route
}
