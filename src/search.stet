// Finds shortest routes by A*, working back from the destination. The graph library's Search would
// do the same, but has no claims to show that it never misses a route.
part proofs/search

import ./access { Access }
import ./bounds { are_bounds, Bounds }
import ./budgets { Meter }
import ./promises {
  bytes_to_rest, can_follow, can_send, distance, fits_after_rests, is_on_map, is_passable, is_rest,
  is_route, length_of, place_after,
}
import ./street_lines
import ./styles { Room }
import ./town { Direction, Meters, Town }

pub data Trip { from: Size, to: Size, access: Access }

// A way from `place` to the destination. The destination's own has no first step. `bytes` is the
// size of its directions as far as its first resting place, and is only counted if there's a
// `room`. A step that joins its first line would save `most_saving` bytes, which is 0 if none can.
// `route` is all of its directions.
data Trail {
  place: Size,
  length: Meters,
  bytes: Size,
  most_saving: Size,
  first_step: Step?,
  route: ProofOnly<List<Direction>>,
}

// `onward` is the index of the settled trail that this step leads to.
data Step { direction: Direction, onward: Size }

// No route that ends with the trail is shorter than `estimate`, in centimeters. The trail is boxed
// because a queue of small items misses the cache far less.
data Candidate { estimate: Int, trail: Box<Trail> }

fn candidate_for(take trail: Trail, length_before: Bounds) -> Candidate {
  Candidate { estimate: length_before.at(trail.place) + trail.length.units, trail: Box.of(trail) }
}

fn is_likelier(a: Candidate, b: Candidate) -> Bool { a.estimate < b.estimate }

pub spec fn fits(town: Town, route: [Direction], room: Room?) -> Bool {
  if room is some(limit) { can_send(town, route, limit) } else { true }
}

// With a `room`, this only considers routes whose directions take at most that many bytes between
// resting places. A place can then be settled again, by a longer trail that takes fewer bytes.
// That can happen dozens of times, so bounds on the way before each place keep the trails few.
pub fn shortest_route(
  town: Town,
  trip: Trip,
  edit meter: Meter,
  room: Room? = none,
) -> List<Direction>? {
  require trip.from < town.places.size, trip.to < town.places.size
  claim if succeeds and result is some(route) {
    is_route(town, trip, route) and fits(town, route, room)
  }

  // It misses no route, and none is shorter.
  claim every other: promises.Route {
    if succeeds and is_route(town, trip, other) and fits(town, other, room) {
      result is some(route) and distance(town, route) <= distance(town, other)
    }
  }

  length_before = if room is none {
    Bounds.zero()
  } else {
    bounds.survey(town, trip, :length, edit meter)
  }

  var bytes_before = Bounds.zero()
  var fewest = FewestBytes.new(town, room)
  var settled = List<Trail>(), queue = Heap<Candidate>()
  arrival = Trail {
    place: trip.to,
    length: 0,
    bytes: 0,
    most_saving: 0,
    first_step: none,
    route: proof_only([]),
  }

  queue.push(candidate_for(arrival, length_before), is_likelier)
  spec var reached = 0  // the estimate of the latest trail to leave the queue
  while queue.pop(is_likelier) is some(candidate) {
    // Every trail is a real one.
    invariant are_sound(town, trip, room, settled, settled)
    invariant is_queue_sound(town, trip, room, queue.items(), settled)

    // The search stops before it would settle a complete trail.
    invariant every done in settled { not done.is_complete(trip, room) }

    // Trails are settled in order of their estimates, and no way to extend one has been overlooked.
    invariant is_heap(queue.items(), is_likelier)
    invariant are_in_order(length_before, settled, reached, queue.items())
    invariant are_recorded(fewest, settled)
    invariant is_matched(goal_for(town, room, trip.to, []), settled, queue.items())
    invariant are_extended(town, trip, room, settled.size, settled, queue.items())
    invariant if room is some(limit) { are_bounds(town, trip, :bytes(limit), bytes_before) }

    spec reached = candidate.estimate
    trail = candidate.trail.value
    prove is_sound(town, trip, room, trail, settled)
    if trail.is_complete(trip, room) {
      proof none_is_shorter(
        town,
        trip,
        room,
        length_before,
        settled,
        queue.items() + [candidate],
        reached,
      )
      return follow(town, trip, room, trail, settled)
    }

    if fewest.outdoes(trail) {
      proof outdone_is_met(town, trip, room, fewest, settled, trail)
      continue
    }

    // If a shorter trail from here has no more bytes, this one only helps a step that joins its
    // line.
    needs_joining = is_outdone(trail.bytes, fewest.by_place[trail.place])
    fewest.record(trail)
    onward = settled.size
    settled.push(trail)

    // This survey may cover the whole map, so it waits until the search has done as much work.
    if room is some(limit) and settled.size == town.places.size {
      bytes_before = bounds.survey(town, trip, :bytes(limit), edit meter)
    }

    ways = town.ways_into[trail.place]
    meter.spend(ways.size)
    for at, direction in ways {
      invariant is_queue_sound(town, trip, room, queue.items(), settled)
      invariant are_in_order(length_before, settled, reached, queue.items())
      invariant are_extended(town, trip, room, onward, settled, queue.items())
      invariant every way in ways[..at] {
        is_tried(town, trip, room, trail, way, settled, queue.items())
      }

      if needs_joining and trail.saving(town, direction) == 0 {
        proof unjoined_is_tried(town, trip, room, trail, direction, onward, settled, queue.items())
        continue
      }

      // Only a step that joins a line can take bytes away.
      if room?.style != :by_street and is_outdone(trail.bytes, fewest.by_place[direction.from]) {
        proof unhelpful_is_tried(
          town,
          trip,
          room,
          length_before,
          fewest,
          trail,
          direction,
          settled,
          queue.items(),
        )
        continue
      }

      next = trail.extended(town, Step { direction, onward }, room, bytes_before) else {
        prove not may_have_room(
          town,
          trip,
          room,
          direction.from,
          bytes_with(town, room, trail, direction) - most_saving_of(town, room, direction),
        )
        continue
      }

      prove if is_passable(town, trip.access, direction) {
        is_sound(town, trip, room, next, settled) and reached <= estimate_of(length_before, next)
      } by {
        step_is_sound(town, trip, room, next, settled)
      }

      if fewest.outdoes(next) {
        prove is_tried(town, trip, room, trail, direction, settled, queue.items()) by {
          if is_passable(town, trip.access, direction) {
            outdone_is_met(town, trip, room, fewest, settled, next)
          }
        }

        continue
      }

      // This comes last, since it has to fetch the whole segment.
      if trip.access.allows(town, direction) {
        queue.push(candidate_for(next, length_before), is_likelier)
      }
    }
  }

  prove every other: promises.Route {
    not (is_route(town, trip, other) and fits(town, other, room))
  } by {
    none_is_shorter(town, trip, room, length_before, settled, [], distance(town, other) + 1)
  }

  none
}

// A trail may reach the start with too many bytes, and yet fit if the traveler first goes back a
// segment, so that its first line begins with a shorter id.
fn Trail.is_complete(self, trip: Trip, room: Room?) -> Bool {
  @place == trip.from and if room is some(limit) { @bytes <= limit.bytes } else { true }
}

// The fewest bytes of the settled trails from each place, and of the joinable ones that begin with
// each direction.
data FewestBytes { by_place: List<Size?>, by_way: List<Size?> }

fn FewestBytes.new(town: Town, room: Room?) -> FewestBytes {
  way_count = if room?.style == :by_street { 2 * town.segments.size } else { 0 }
  FewestBytes {
    by_place: List.filled(town.places.size, none),
    by_way: List.filled(way_count, none),
  }
}

// A place's trails are settled from shortest to longest, so a later one can only be better by its
// bytes, or by a line that could be joined.
fn FewestBytes.outdoes(self, trail: Trail) -> Bool {
  claim if result { is_covered(trail, self) }

  is_outdone(trail.bytes - trail.most_saving, @by_place[trail.place])
    or (trail.joinable_way() is some(way) and is_outdone(trail.bytes, @by_way[way.index()]))
}

fn FewestBytes.record(edit self, trail: Trail) {
  if not is_outdone(trail.bytes, @by_place[trail.place]) { @by_place[trail.place] = trail.bytes }
  if trail.joinable_way() is some(way) { @by_way[way.index()] = trail.bytes }
}

fn is_outdone(bytes: Int, fewest: Size?) -> Bool { fewest is some(earlier) and earlier <= bytes }

fn Trail.joinable_way(self) -> Direction? {
  if @most_saving > 0 { @first_step?.direction } else { none }
}

fn Trail.saving(self, town: Town, way: Direction) -> Size {
  proved require is_on_map(town.segments, way)
  proved require if @first_step is some(step) { is_on_map(town.segments, step.direction) }
  claim result == saving_for(town, self, way)

  if @joinable_way() is some(next) and town.joins(way, next) { @most_saving } else { 0 }
}

// The trail that takes `step` and then this one, unless there can't be room for it.
fn Trail.extended(self, town: Town, step: Step, room: Room?, bytes_before: Bounds) -> Trail? {
  proved require is_on_map(town.segments, step.direction)
  proved require if @first_step is some(first) { is_on_map(town.segments, first.direction) }
  claim if result is some(next) {
    next.first_step == step
      and follows(town, room, self, step.direction, next)
      and meets(next, goal_with(town, room, self, step.direction))
  } else {
    room is some(limit)
      and bytes_before.at(step.direction.from)
          + bytes_with(town, room, self, step.direction)
          - most_saving_of(town, room, step.direction)
        > limit.bytes
  }

  direction = step.direction
  var bytes: Size = 0, most_saving: Size = 0
  if room is some(limit) {
    needed = @bytes + limit.style.line_size(town, direction) - @saving(town, direction)
    if limit.style is :by_street { most_saving = town.most_saving(direction) }

    // The step before may join this line, unless it starts at a rest.
    if bytes_before.at(direction.from) + needed - most_saving > limit.bytes { return none }
    if not town.places[direction.from].is_resting_place { bytes = needed }
  }

  length = @length + town.segments[direction.segment].length
  Trail {
    place: direction.from,
    length,
    bytes,
    most_saving,
    first_step: step,
    route: proof_only([direction] + @route),
  }
}

fn follow(town: Town, trip: Trip, room: Room?, trail: Trail, settled: [Trail]) -> List<Direction> {
  proved require trail.place == trip.from and is_sound(town, trip, room, trail, settled)
  proved require are_sound(town, trip, room, settled, settled)
  claim is_route(town, trip, result) and result == trail.route

  var route = List<Direction>(), here = trail
  while here.first_step is some(step) {
    invariant is_sound(town, trip, room, here, settled)
    invariant here.place == place_after(trip.from, route, route.size)
    invariant route + here.route == trail.route

    route.push(step.direction)
    here = settled[step.onward]
  }

  route
}
