// Why the search finds only real routes, and why no other route is shorter.
part of search

// What a trail counts in `bytes`, if it takes `route` from `place`.
spec fn bytes_from(town: Town, room: Room?, place: Int, route: [Direction]) -> Int {
  if room is some(limit) and not is_rest(town, place) {
    bytes_to_rest(town, limit.style, route)
  } else {
    0
  }
}

// What a trail counts in `most_saving`, if it begins with `way`.
spec fn most_saving_of(town: Town, room: Room?, way: Direction?) -> Int {
  opaque

  claim result >= 0

  if room is some(limit) and limit.style is :by_street and way is some(first) {
    street_lines.most_saving(town, first)
  } else {
    0
  }
}

// The route fits, apart from any lines at its start that the way to `place` could add to.
spec fn fits_so_far(town: Town, room: Room?, place: Int, route: [Direction]) -> Bool {
  limit = room else return true
  fits_after_rests(town, route, limit)
    and (not is_rest(town, place) or bytes_to_rest(town, limit.style, route) <= limit.bytes)
}

spec fn is_sound(town: Town, trip: Trip, room: Room?, trail: Trail, settled: [Trail]) -> Bool {
  is_linked(town, trip, trail, settled)
    and fits_so_far(town, room, trail.place, trail.route)
    and trail.length.units == distance(town, trail.route)
    and trail.bytes == bytes_from(town, room, trail.place, trail.route)
    and trail.most_saving == most_saving_of(town, room, trail.first_step?.direction)
}

spec fn is_linked(town: Town, trip: Trip, trail: Trail, settled: [Trail]) -> Bool {
  step = trail.first_step else return trail.place == trip.to and trail.route.is_empty()
  is_passable(town, trip.access, step.direction)
    and step.direction.from == trail.place
    and step.onward < settled.size
    and step.direction.to == settled[step.onward].place
    and trail.route == [step.direction] + settled[step.onward].route
}

spec fn are_sound(town: Town, trip: Trip, room: Room?, trails: [Trail], settled: [Trail]) -> Bool {
  every trail in trails { is_sound(town, trip, room, trail, settled) }
}

spec fn is_queue_sound(
  town: Town,
  trip: Trip,
  room: Room?,
  queue: [Candidate],
  settled: [Trail],
) -> Bool {
  every candidate in queue { is_sound(town, trip, room, candidate.trail.value, settled) }
}

spec fn estimate_of(length_before: Bounds, trail: Trail) -> Int {
  length_before.at(trail.place) + trail.length.units
}

// The search has gone as far as the estimate `reached`, and no further.
spec fn are_in_order(
  length_before: Bounds,
  settled: [Trail],
  reached: Int,
  queue: [Candidate],
) -> Bool {
  (every trail in settled { estimate_of(length_before, trail) <= reached })
    and every candidate in queue {
      reached <= candidate.estimate == estimate_of(length_before, candidate.trail.value)
    }
}

// No bounds rule out that a traveler who gets to `place` has room for this many more bytes.
spec fn may_have_room(town: Town, trip: Trip, room: Room?, place: Size, bytes: Int) -> Bool {
  opaque

  limit = room else return true
  every before: Bounds {
    if are_bounds(town, trip, :bytes(limit), before) { before.at(place) + bytes <= limit.bytes }
  }
}

// The figures of a trail that the search may not have made.
spec data Goal { place: Int, length: Int, bytes: Int, most_saving: Int, way: Direction? }

spec fn goal_for(town: Town, room: Room?, place: Int, route: [Direction]) -> Goal {
  Goal {
    place,
    length: distance(town, route),
    bytes: bytes_from(town, room, place, route),
    most_saving: most_saving_of(town, room, route.first()),
    way: route.first(),
  }
}

// Whatever step comes before them, the trail takes no more bytes than the goal, and is no longer.
spec fn meets(trail: Trail, goal: Goal) -> Bool {
  begins_alike = trail.first_step?.direction == goal.way and trail.most_saving == goal.most_saving
  trail.place == goal.place
    and trail.length.units <= goal.length
    and trail.bytes + (if begins_alike { 0 } else { goal.most_saving }) <= goal.bytes
}

spec fn has_match(trails: [Trail], goal: Goal) -> Bool {
  any trail in trails { meets(trail, goal) }
}

spec fn is_matched(goal: Goal, settled: [Trail], queue: [Candidate]) -> Bool {
  has_match(settled, goal) or any candidate in queue { meets(candidate.trail.value, goal) }
}

// Each figure in `fewest` is that of a settled trail.
spec fn are_recorded(fewest: FewestBytes, settled: [Trail]) -> Bool {
  (every place, figure in fewest.by_place {
    if figure is some(bytes) {
      any trail in settled { trail.place == place and trail.bytes == bytes }
    }
  })
    and every index, figure in fewest.by_way {
      if figure is some(bytes) {
        any trail in settled {
          trail.first_step is some(step)
            and step.direction.index() == index
            and trail.bytes == bytes
        }
      }
    }
}

spec fn is_covered(trail: Trail, fewest: FewestBytes) -> Bool {
  (fewest.by_place.get(trail.place) is some(some(bytes))
      and bytes + trail.most_saving <= trail.bytes)
    or (trail.first_step is some(step)
      and fewest.by_way.get(step.direction.index()) is some(some(bytes))
      and bytes <= trail.bytes)
}

// A trail that's outdone isn't needed for any goal.
proof fn outdone_is_met(
  town: Town,
  trip: Trip,
  room: Room?,
  fewest: FewestBytes,
  settled: [Trail],
  trail: Trail,
) {
  require are_recorded(fewest, settled), are_sound(town, trip, room, settled, settled)
  require is_sound(town, trip, room, trail, settled), is_covered(trail, fewest)
  require every done in settled {
    if done.place == trail.place { done.length <= trail.length }
  }

  claim every goal: Goal {
    if meets(trail, goal) { has_match(settled, goal) }
  }

  prove any done in settled {
    done.place == trail.place
      and (done.bytes + trail.most_saving <= trail.bytes
        or (done.bytes <= trail.bytes
          and done.most_saving == trail.most_saving
          and done.first_step?.direction == trail.first_step?.direction))
  }
}

// If a shorter trail from the same place has no more bytes, a way that can't join this one has
// been tried with that one.
proof fn unjoined_is_tried(
  town: Town,
  trip: Trip,
  room: Room?,
  trail: Trail,
  way: Direction,
  count: Int,
  settled: [Trail],
  queue: [Candidate],
) {
  require are_extended(town, trip, room, count, settled, queue),
    way.to == trail.place,
    saving_for(town, trail, way) == 0
  require any i, done in settled {
    i < count
      and done.place == trail.place
      and done.length <= trail.length
      and done.bytes <= trail.bytes
  }

  claim is_tried(town, trip, room, trail, way, settled, queue)

  prove every i, done in settled {
    if i < count
        and done.place == trail.place
        and done.length <= trail.length
        and done.bytes <= trail.bytes {
      is_tried(town, trip, room, trail, way, settled, queue)
    }
  } by {
    prove is_tried(town, trip, room, done, way, settled, queue)
    prove bytes_with(town, room, done, way) <= bytes_with(town, room, trail, way)
  }
}

spec fn saving_for(town: Town, trail: Trail, way: Direction) -> Int {
  if trail.first_step is some(step) and promises.joins(town, way, step.direction) {
    trail.most_saving
  } else {
    0
  }
}

// The size of `way` and then `trail`, as far as a resting place.
spec fn bytes_with(town: Town, room: Room?, trail: Trail, way: Direction) -> Int {
  opaque

  limit = room else return 0
  trail.bytes + styles.line_size(town, limit.style, way) - saving_for(town, trail, way)
}

spec fn goal_with(town: Town, room: Room?, trail: Trail, way: Direction) -> Goal {
  opaque

  Goal {
    place: way.from,
    length: trail.length.units + length_of(town, way),
    bytes: if is_rest(town, way.from) { 0 } else { bytes_with(town, room, trail, way) },
    most_saving: most_saving_of(town, room, way),
    way,
  }
}

// `next` takes `way` and then `trail`.
spec fn follows(town: Town, room: Room?, trail: Trail, way: Direction, next: Trail) -> Bool {
  goal = goal_with(town, room, trail, way)
  next.place == way.from
    and next.route == [way] + trail.route
    and next.length.units == trail.length.units + length_of(town, way)
    and next.bytes == goal.bytes
    and next.most_saving == goal.most_saving
    and if room is some(limit) and is_rest(town, way.from) {
      bytes_with(town, room, trail, way) <= limit.bytes
    }
}

proof fn step_is_sound(town: Town, trip: Trip, room: Room?, next: Trail, settled: [Trail]) {
  require next.first_step is some(step)
    and step.onward < settled.size
    and step.direction.to == settled[step.onward].place
    and is_passable(town, trip.access, step.direction)
    and is_sound(town, trip, room, settled[step.onward], settled)
    and follows(town, room, settled[step.onward], step.direction, next)
  claim is_sound(town, trip, room, next, settled)

  if next.first_step is some(step) {
    spec trail = settled[step.onward]
    prove next.route[1..] == trail.route and trail.route.first() == trail.first_step?.direction
    prove if room is some(limit) {
      bytes_with(town, room, trail, step.direction) == bytes_to_rest(town, limit.style, next.route)
    }
  }
}

// Where lines don't join, a step can't take bytes away.
proof fn unhelpful_is_tried(
  town: Town,
  trip: Trip,
  room: Room?,
  length_before: Bounds,
  fewest: FewestBytes,
  trail: Trail,
  way: Direction,
  settled: [Trail],
  queue: [Candidate],
) {
  require room?.style != :by_street,
    way.to == trail.place,
    is_sound(town, trip, room, trail, settled)
  require are_recorded(fewest, settled), are_sound(town, trip, room, settled, settled)
  require are_bounds(town, trip, :length, length_before)
  require every done in settled {
    estimate_of(length_before, done) <= estimate_of(length_before, trail)
  }

  require fewest.by_place.get(way.from) is some(some(bytes)) and bytes <= trail.bytes
  claim is_tried(town, trip, room, trail, way, settled, queue)

  prove most_saving_of(town, room, way) == 0 and trail.most_saving == 0
  prove if is_passable(town, trip.access, way) {
    has_match(settled, goal_with(town, room, trail, way))
  }
}

// If the traveler could take `way` and then `trail`, the search has a trail that's as good.
spec fn is_tried(
  town: Town,
  trip: Trip,
  room: Room?,
  trail: Trail,
  way: Direction,
  settled: [Trail],
  queue: [Candidate],
) -> Bool {
  if not is_passable(town, trip.access, way) { return true }
  needed = bytes_with(town, room, trail, way) - most_saving_of(town, room, way)
  if not may_have_room(town, trip, room, way.from, needed) { return true }
  is_matched(goal_with(town, room, trail, way), settled, queue)
}

// Every way into each of the first `count` settled trails has been tried.
spec fn are_extended(
  town: Town,
  trip: Trip,
  room: Room?,
  count: Int,
  settled: [Trail],
  queue: [Candidate],
) -> Bool {
  every i, trail in settled {
    every way: Direction {
      if i < count and way.to == trail.place {
        is_tried(town, trip, room, trail, way, settled, queue)
      }
    }
  }
}

spec fn has_room_ahead(
  town: Town,
  trip: Trip,
  room: Room?,
  from: Size,
  route: [Direction],
) -> Bool {
  limit = room else return true
  may_have_room(town, trip, room, from, styles.bytes_ahead(town, limit.style, trip.from, route))
}

// The bounds never rule out the next step of a route that fits.
proof fn keeps_room_ahead(town: Town, trip: Trip, room: Room?, from: Size, route: [Direction]) {
  require route.size > 0, can_follow(town, trip.access, from, route)
  require fits_so_far(town, room, from, route), has_room_ahead(town, trip, room, from, route)
  claim has_room_ahead(town, trip, room, route[0].to, route[1..])
  claim if room is some(limit) {
    may_have_room(
      town,
      trip,
      room,
      from,
      bytes_to_rest(town, limit.style, route) - most_saving_of(town, room, route[0]),
    )
  }

  if room is some(limit) {
    prove is_passable(town, trip.access, route[0]) and route[0].from == from
    styles.bounds_bytes_ahead(town, limit.style, trip.from, route)
    styles.bounds_bytes_ahead(town, limit.style, trip.from, route[1..])
    styles.spends_least_size(town, limit.style, trip.from, route)
  }
}

// A route that's shorter than every queued trail's estimate would have been settled by now.
proof fn none_is_shorter(
  town: Town,
  trip: Trip,
  room: Room?,
  length_before: Bounds,
  settled: [Trail],
  queue: [Candidate],
  reached: Int,
) {
  require every trail in settled { not trail.is_complete(trip, room) }
  require are_bounds(town, trip, :length, length_before)
  require every candidate in queue { reached <= estimate_of(length_before, candidate.trail.value) }
  require is_matched(goal_for(town, room, trip.to, []), settled, queue)
  require are_extended(town, trip, room, settled.size, settled, queue)
  claim every route: promises.Route {
    if is_route(town, trip, route) and fits(town, route, room) { reached <= distance(town, route) }
  } by {
    // At the start, the bytes ahead are at most the first leg's, which fit.
    if room is some(limit) {
      styles.bounds_bytes_ahead(town, limit.style, trip.from, route)
    }

    is_settled_by_now(town, trip, room, length_before, settled, queue, reached, trip.from, route)
  }
}

proof fn is_settled_by_now(
  town: Town,
  trip: Trip,
  room: Room?,
  length_before: Bounds,
  settled: [Trail],
  queue: [Candidate],
  reached: Int,
  from: Size,
  route: [Direction],
) {
  require are_bounds(town, trip, :length, length_before)
  require every candidate in queue { reached <= estimate_of(length_before, candidate.trail.value) }
  require is_matched(goal_for(town, room, trip.to, []), settled, queue)
  require are_extended(town, trip, room, settled.size, settled, queue)
  require can_follow(town, trip.access, from, route),
    place_after(from, route, route.size) == trip.to
  require fits_so_far(town, room, from, route), has_room_ahead(town, trip, room, from, route)
  require length_before.at(from) + distance(town, route) < reached
  decreases route.size
  claim has_match(settled, goal_for(town, room, from, route))

  if route.first() is some(way) {
    keeps_room_ahead(town, trip, room, from, route)
    is_settled_by_now(town, trip, room, length_before, settled, queue, reached, way.to, route[1..])
    prove every trail in settled {
      if meets(trail, goal_for(town, room, way.to, route[1..])) {
        has_match(settled, goal_for(town, room, from, route))
      }
    } by {
      prove if room is some(limit) {
        bytes_with(town, room, trail, way) <= bytes_to_rest(town, limit.style, route)
      }

      prove is_tried(town, trip, room, trail, way, settled, queue)
      prove is_matched(goal_with(town, room, trail, way), settled, queue)
    }
  }
}
