// Why the search finds only real routes, and why no other route is shorter.
part of search

// What a trail counts in `bytes`, if it takes `route` from `place`.
spec fn bytes_from(town: Town, room: Room?, place: Int, route: [Direction]) -> Int {
  if room is some(limit) and not is_rest(town, place) {
    bytes_to_rest(town, limit.style, route)
  } else {
    0
  }
}

spec fn is_sound(town: Town, trip: Trip, room: Room?, trail: Trail, settled: [Trail]) -> Bool {
  is_linked(town, trip, trail, settled)
    and fits(town, trail.route, room)
    and trail.length.units == distance(town, trail.route)
    and trail.bytes == bytes_from(town, room, trail.place, trail.route)
}

spec fn is_linked(town: Town, trip: Trip, trail: Trail, settled: [Trail]) -> Bool {
  step = trail.first_step else return trail.place == trip.to and trail.route.is_empty()
  is_passable(town, trip.access, step.direction)
    and step.direction.from == trail.place
    and step.onward < settled.size
    and step.direction.to == settled[step.onward].place
    and trail.route == [step.direction] + settled[step.onward].route
}

spec fn are_sound(town: Town, trip: Trip, room: Room?, trails: [Trail], settled: [Trail]) -> Bool {
  every trail in trails { is_sound(town, trip, room, trail, settled) }
}

spec fn trails_of(queue: [Candidate]) -> [Trail] { queue.map(candidate => candidate.trail.value) }

spec fn estimate_of(length_before: Bounds, trail: Trail) -> Int {
  length_before.at(trail.place) + trail.length.units
}

// The search has gone as far as the estimate `reached`, and no further.
spec fn are_in_order(
  length_before: Bounds,
  settled: [Trail],
  reached: Int,
  queue: [Candidate],
) -> Bool {
  (every trail in settled { estimate_of(length_before, trail) <= reached })
    and every candidate in queue {
      reached <= candidate.estimate == estimate_of(length_before, candidate.trail.value)
    }
}

// No bounds rule out that a traveler who gets to `place` has room for this many more bytes.
spec fn may_have_room(town: Town, trip: Trip, room: Room?, place: Size, bytes: Int) -> Bool {
  limit = room else return true
  every before: Bounds {
    if are_bounds(town, trip, :bytes(limit), before) { before.at(place) + bytes <= limit.bytes }
  }
}

// One of the trails starts at `place`, and is no longer and takes no more bytes than this.
spec fn has_match(trails: [Trail], place: Int, length: Int, bytes: Int) -> Bool {
  any trail in trails {
    trail.place == place and trail.length.units <= length and trail.bytes <= bytes
  }
}

spec fn is_matched(
  place: Int,
  length: Int,
  bytes: Int,
  settled: [Trail],
  queue: [Candidate],
) -> Bool {
  has_match(settled, place, length, bytes) or has_match(trails_of(queue), place, length, bytes)
}

// Each figure in `fewest_bytes` is that of a settled trail.
spec fn are_recorded(fewest_bytes: [Size?], settled: [Trail]) -> Bool {
  every place, fewest in fewest_bytes {
    if fewest is some(bytes) {
      any trail in settled { trail.place == place and trail.bytes == bytes }
    }
  }
}

// If the traveler could take `way` and then `trail`, the search has a trail that's as good.
spec fn is_tried(
  town: Town,
  trip: Trip,
  room: Room?,
  trail: Trail,
  way: Direction,
  settled: [Trail],
  queue: [Candidate],
) -> Bool {
  if not is_passable(town, trip.access, way) { return true }
  needed = trail.bytes + 0
  if not may_have_room(town, trip, room, way.from, needed) { return true }
  bytes = if room is none or is_rest(town, way.from) { 0 } else { needed }
  is_matched(way.from, trail.length.units + length_of(town, way), bytes, settled, queue)
}

// Every way into each of the first `count` settled trails has been tried.
spec fn are_extended(
  town: Town,
  trip: Trip,
  room: Room?,
  count: Int,
  settled: [Trail],
  queue: [Candidate],
) -> Bool {
  every i, trail in settled {
    every way: Direction {
      if i < count and way.to == trail.place {
        is_tried(town, trip, room, trail, way, settled, queue)
      }
    }
  }
}

// A route that's shorter than every queued trail's estimate would have been settled by now.
proof fn none_is_shorter(
  town: Town,
  trip: Trip,
  room: Room?,
  length_before: Bounds,
  settled: [Trail],
  queue: [Candidate],
  reached: Int,
) {
  require every trail in settled { trail.place != trip.from }
  require are_bounds(town, trip, :length, length_before)
  require every trail in trails_of(queue) { reached <= estimate_of(length_before, trail) }
  require is_matched(trip.to, 0, 0, settled, queue)
  require are_extended(town, trip, room, settled.size, settled, queue)
  claim every route: promises.Route {
    if is_route(town, trip, route) and fits(town, route, room) { reached <= distance(town, route) }
  } by {
    is_settled_by_now(town, trip, room, length_before, settled, queue, reached, trip.from, route)
  }
}

proof fn is_settled_by_now(
  town: Town,
  trip: Trip,
  room: Room?,
  length_before: Bounds,
  settled: [Trail],
  queue: [Candidate],
  reached: Int,
  from: Size,
  route: [Direction],
) {
  require are_bounds(town, trip, :length, length_before)
  require every trail in trails_of(queue) { reached <= estimate_of(length_before, trail) }
  require is_matched(trip.to, 0, 0, settled, queue)
  require are_extended(town, trip, room, settled.size, settled, queue)
  require can_follow(town, trip.access, from, route),
    place_after(from, route, route.size) == trip.to
  require fits(town, route, room), may_have_room(town, trip, room, from, 0)
  require length_before.at(from) + distance(town, route) < reached
  decreases route.size
  claim has_match(settled, from, distance(town, route), bytes_from(town, room, from, route))

  if route.first() is some(way) {
    is_settled_by_now(town, trip, room, length_before, settled, queue, reached, way.to, route[1..])
  }
}
