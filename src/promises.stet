// What a traveler is promised, in the terms that the claims use. None of this runs. Apart from the
// wording of a line, it calls none of the code that it judges, so that one slip can't change both.
import ./access { Access }
import ./search { Trip }
import ./styles { Room, Style }
import ./town { Direction, Heading, Place, Segment, Town }
import ./wording

// A list of any size, so that two routes can always be joined.
pub type Route = ProofOnly<List<Direction>>

// The direction goes from one end of its segment to the other.
pub spec fn is_on_map(segments: [Segment], direction: Direction) -> Bool {
  segment = segments.get(direction.segment) else return false
  (direction.from == segment.from and direction.to == segment.to)
    or (direction.from == segment.to and direction.to == segment.from)
}

pub spec fn are_on_map(town: Town, directions: [Direction]) -> Bool {
  every direction in directions { is_on_map(town.segments, direction) }
}

pub spec fn is_passable(town: Town, access: Access, direction: Direction) -> Bool {
  if not is_on_map(town.segments, direction) { return false }
  segment = town.segments[direction.segment]
  limits = access.limits
  climb = if direction.to == segment.to { segment.up } else { segment.down }
  descent = if direction.to == segment.to { segment.down } else { segment.up }

  is_too_steep = climb.slope > limits.up.slope or descent.slope > limits.down.slope
  is_too_tall = climb.curb > limits.up.curb or descent.curb > limits.down.curb
  is_too_narrow = segment.width < limits.width
  is_too_rough = match segment.cobbles {
    :absent => false
    :flat => limits.cobbles is :absent
    :rough => limits.cobbles is not :rough
  }

  is_closed = segment.elevator is some(elevator) and access.closed_elevators.has(elevator)
  segment.kind is not :stairs
    and not (is_too_steep or is_too_tall or is_too_narrow or is_too_rough or is_closed)
}

// Where a traveler who starts at `from` is, after the first `count` directions.
pub spec fn place_after(from: Int, directions: [Direction], count: Int) -> Int {
  directions.get(count - 1)?.to else from
}

// Each direction is passable, and starts where the one before it left the traveler.
pub spec fn can_follow(town: Town, access: Access, from: Int, directions: [Direction]) -> Bool {
  every i, direction in directions {
    is_passable(town, access, direction) and direction.from == place_after(from, directions, i)
  }
}

pub spec fn is_route(town: Town, trip: Trip, directions: [Direction]) -> Bool {
  can_follow(town, trip.access, trip.from, directions)
    and place_after(trip.from, directions, directions.size) == trip.to
}

pub spec fn has_route(town: Town, trip: Trip) -> Bool {
  any directions: Route { is_route(town, trip, directions) }
}

// Lengths in claims are in centimeters.
pub spec fn length_of(town: Town, direction: Direction) -> Int {
  town.segments.get(direction.segment)?.length.units else 0
}

pub spec fn distance(town: Town, directions: [Direction]) -> Int {
  claim result >= 0

  directions.sum(direction => length_of(town, direction))
}

pub spec fn is_shortest_route(town: Town, trip: Trip, route: [Direction]) -> Bool {
  is_route(town, trip, route) and every other: Route {
    if is_route(town, trip, other) { distance(town, route) <= distance(town, other) }
  }
}

// The same places and limits, at a time when just these elevators are closed.
pub spec fn with_closed(trip: Trip, closed_elevators: Set<Text>) -> Trip {
  Trip { ..trip, access: Access { limits: trip.access.limits, closed_elevators } }
}

pub spec fn rides(town: Town, route: [Direction], elevator: Text) -> Bool {
  any direction in route { town.segments.get(direction.segment)?.elevator == elevator }
}

pub spec fn is_rest(town: Town, place: Int) -> Bool {
  town.places.get(place)?.is_resting_place == true
}

pub spec fn heading_of(places: [Place], direction: Direction) -> Heading {
  from = places.get(direction.from) else return :vertical
  to = places.get(direction.to) else return :vertical
  wording.heading_if_finite(from, to) else :vertical
}

// No other segment leaves the direction's start with its heading, whether it's passable or not.
pub spec fn is_only_way(places: [Place], segments: [Segment], direction: Direction) -> Bool {
  opaque

  every other: Direction {
    if is_on_map(segments, other)
        and other.from == direction.from
        and heading_of(places, other) == heading_of(places, direction) {
      other.segment == direction.segment
    }
  }
}

// A guide puts `next` on the same line as `way`.
pub spec fn joins(town: Town, way: Direction, next: Direction) -> Bool {
  first = town.segments.get(way.segment) else return false
  second = town.segments.get(next.segment) else return false
  way.to == next.from
    and first.name == second.name
    and heading_of(town.places, way) == heading_of(town.places, next)
    and heading_of(town.places, next) is not :vertical
    and first.kind is not :elevator
    and second.kind is not :elevator
    and not is_rest(town, next.from)
    and is_only_way(town.places, town.segments, next)
}

// The size of the lines up to the first resting place that they reach, or else of them all.
pub spec fn bytes_to_rest(town: Town, style: Style, directions: [Direction]) -> Int {
  claim result >= styles.frame_size(town, style, directions) >= 0

  first = directions.first() else return 0
  onward = directions[1..]
  styles.line_size(town, style, first)
    + if is_rest(town, first.to) {
      0
    } else {
      bytes_to_rest(town, style, onward) - styles.saving(town, style, first, onward)
    }
}

// From each resting place that the route reaches, the lines up to the next one or the end fit.
pub spec fn fits_after_rests(town: Town, route: [Direction], room: Room) -> Bool {
  first = route.first() else return true
  fits_after_rests(town, route[1..], room)
    and (not is_rest(town, first.to) or bytes_to_rest(town, room.style, route[1..]) <= room.bytes)
}

// The route can be split at resting places into parts that fit.
pub spec fn can_send(town: Town, route: [Direction], room: Room) -> Bool {
  bytes_to_rest(town, room.style, route) <= room.bytes and fits_after_rests(town, route, room)
}

pub spec fn has_route_to_send(town: Town, trip: Trip, room: Room) -> Bool {
  any route: Route { is_route(town, trip, route) and can_send(town, route, room) }
}

// The shortest of the routes that can be sent.
pub spec fn is_best_route(town: Town, trip: Trip, room: Room, route: [Direction]) -> Bool {
  is_route(town, trip, route) and can_send(town, route, room) and every other: Route {
    if is_route(town, trip, other) and can_send(town, other, room) {
      distance(town, route) <= distance(town, other)
    }
  }
}

// The first `count` directions fit, and are the whole route or end at a resting place.
pub spec fn can_stop_after(town: Town, route: [Direction], room: Room, count: Int) -> Bool {
  (count == route.size or (0 < count < route.size and is_rest(town, route[count - 1].to)))
    and styles.size_of(town, room.style, route[..count]) <= room.bytes
}

// The directions are the start of the route, and go as far along it as they can.
pub spec fn is_first_leg(
  town: Town,
  route: [Direction],
  room: Room,
  directions: [Direction],
) -> Bool {
  directions.is_prefix_of(route)
    and can_stop_after(town, route, room, directions.size)
    and every more in directions.size + 1..=route.size {
      not can_stop_after(town, route, room, more)
    }
}
