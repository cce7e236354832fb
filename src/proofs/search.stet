// Why the search finds only real routes, and finds one whenever there is one.
part of search

spec fn is_sound(town: Town, trip: Trip, trail: Trail, settled: [Trail]) -> Bool {
  step = trail.first_step else return trail.place == trip.to
  is_passable(town, trip.access, step.direction)
    and step.direction.from == trail.place
    and step.onward < settled.size
    and step.direction.to == settled[step.onward].place
}

spec fn are_sound(town: Town, trip: Trip, trails: [Trail], settled: [Trail]) -> Bool {
  every trail in trails { is_sound(town, trip, trail, settled) }
}

spec fn is_found(place: Int, is_settled: [Bool], queue: [Trail]) -> Bool {
  is_settled.get(place) == true or any trail in queue { trail.place == place }
}

spec fn are_tried(
  town: Town,
  trip: Trip,
  ways: [Direction],
  is_settled: [Bool],
  queue: [Trail],
) -> Bool {
  every way in ways {
    if is_passable(town, trip.access, way) { is_found(way.from, is_settled, queue) }
  }
}

// Once the queue is empty, no passable direction leads into the settled places from outside them.
// The traveler starts outside them, and the destination is inside.
proof fn no_route_enters(town: Town, trip: Trip, is_settled: [Bool]) {
  require is_settled.size == town.places.size
  require is_settled.get(trip.to) == true, is_settled.get(trip.from) == false
  require every place, ways in town.ways_into {
    if is_settled[place] { are_tried(town, trip, ways, is_settled, []) }
  }

  claim not has_route(town, trip)

  prove is_sealed(town, trip, is_settled)
  prove every route: List<Direction> { not is_route(town, trip, route) } by {
    stays_outside(town, trip, is_settled, route, route.size)
  }
}

spec fn is_sealed(town: Town, trip: Trip, is_settled: [Bool]) -> Bool {
  every way: Direction {
    if is_passable(town, trip.access, way) and is_settled.get(way.to) == true {
      is_settled.get(way.from) == true
    }
  }
}

proof fn stays_outside(town: Town, trip: Trip, is_settled: [Bool], route: [Direction], count: Int) {
  require is_sealed(town, trip, is_settled), is_settled.get(trip.from) == false
  require 0 <= count <= route.size
  claim if can_follow(town, trip.access, trip.from, route) {
    is_settled.get(place_after(trip.from, route, count)) != true
  }

  if count > 0 { stays_outside(town, trip, is_settled, route, count - 1) }
}
