// Why the search finds only real routes, and finds one whenever there is one.
part of search

spec fn is_sound(town: Town, trip: Trip, trail: Trail, settled: [Trail]) -> Bool {
  step = trail.first_step else return trail.place == trip.to
  is_passable(town, trip.access, step.direction)
    and step.direction.from == trail.place
    and step.onward < settled.size
    and step.direction.to == settled[step.onward].place
}

spec fn are_sound(town: Town, trip: Trip, trails: [Trail], settled: [Trail]) -> Bool {
  every trail in trails { is_sound(town, trip, trail, settled) }
}

spec fn is_settled(fewest_bytes: [Size?], place: Int) -> Bool {
  0 <= place < fewest_bytes.size and fewest_bytes[place] is not none
}

spec fn is_found(place: Int, fewest_bytes: [Size?], queue: [Trail]) -> Bool {
  is_settled(fewest_bytes, place) or any trail in queue { trail.place == place }
}

spec fn are_tried(
  town: Town,
  trip: Trip,
  ways: [Direction],
  fewest_bytes: [Size?],
  queue: [Trail],
) -> Bool {
  every way in ways {
    if is_passable(town, trip.access, way) { is_found(way.from, fewest_bytes, queue) }
  }
}

// The search has found the destination, and tried the ways into each settled place but `current`.
spec fn misses_nothing(
  town: Town,
  trip: Trip,
  fewest_bytes: [Size?],
  queue: [Trail],
  current: Size?,
) -> Bool {
  is_found(trip.to, fewest_bytes, queue) and every place, ways in town.ways_into {
    if is_settled(fewest_bytes, place) and place != current {
      are_tried(town, trip, ways, fewest_bytes, queue)
    }
  }
}

// No passable direction leads into the settled places from outside them.
spec fn is_sealed(town: Town, trip: Trip, fewest_bytes: [Size?]) -> Bool {
  every way: Direction {
    if is_passable(town, trip.access, way) and is_settled(fewest_bytes, way.to) {
      is_settled(fewest_bytes, way.from)
    }
  }
}

// Once the queue is empty, the settled places are sealed, with the destination inside them and the
// traveler outside.
proof fn no_route_enters(town: Town, trip: Trip, fewest_bytes: [Size?]) {
  require fewest_bytes.size == town.places.size, not is_settled(fewest_bytes, trip.from)
  require misses_nothing(town, trip, fewest_bytes, [], none)
  claim not has_route(town, trip)

  prove every route: List<Direction> { not is_route(town, trip, route) } by {
    stays_outside(town, trip, fewest_bytes, route, route.size)
  }
}

proof fn stays_outside(
  town: Town,
  trip: Trip,
  fewest_bytes: [Size?],
  route: [Direction],
  count: Int,
) {
  require is_sealed(town, trip, fewest_bytes), not is_settled(fewest_bytes, trip.from)
  require 0 <= count <= route.size
  claim if can_follow(town, trip.access, trip.from, route) {
    not is_settled(fewest_bytes, place_after(trip.from, route, count))
  }

  if count > 0 { stays_outside(town, trip, fewest_bytes, route, count - 1) }
}
