// What a traveler is promised, in the terms that the claims use. None of this runs. Apart from the
// wording of a line, it calls none of the code that it judges, so that one slip can't change both.
import ./access { Access }
import ./search { Trip }
import ./town { Direction, Segment, Town }
import ./wording

// The direction goes from one end of its segment to the other.
pub spec fn is_on_map(segments: [Segment], direction: Direction) -> Bool {
  segment = segments.get(direction.segment) else return false
  (direction.from == segment.from and direction.to == segment.to)
    or (direction.from == segment.to and direction.to == segment.from)
}

pub spec fn is_passable(town: Town, access: Access, direction: Direction) -> Bool {
  if not is_on_map(town.segments, direction) { return false }
  segment = town.segments[direction.segment]
  limits = access.limits
  climb = if direction.to == segment.to { segment.up } else { segment.down }
  descent = if direction.to == segment.to { segment.down } else { segment.up }

  is_too_steep = climb.slope > limits.up.slope or descent.slope > limits.down.slope
  is_too_tall = climb.curb > limits.up.curb or descent.curb > limits.down.curb
  is_too_narrow = segment.width < limits.width
  is_too_rough = match segment.cobbles {
    :absent => false
    :flat => limits.cobbles is :absent
    :rough => limits.cobbles is not :rough
  }

  is_closed = segment.elevator is some(elevator) and access.closed_elevators.has(elevator)
  segment.kind is not :stairs
    and not (is_too_steep or is_too_tall or is_too_narrow or is_too_rough or is_closed)
}

// Where a traveler who starts at `from` is, after the first `count` directions.
pub spec fn place_after(from: Int, directions: [Direction], count: Int) -> Int {
  directions.get(count - 1)?.to else from
}

// Each direction is passable, and starts where the one before it left the traveler.
pub spec fn can_follow(town: Town, access: Access, from: Int, directions: [Direction]) -> Bool {
  every i, direction in directions {
    is_passable(town, access, direction) and direction.from == place_after(from, directions, i)
  }
}

pub spec fn is_route(town: Town, trip: Trip, directions: [Direction]) -> Bool {
  can_follow(town, trip.access, trip.from, directions)
    and place_after(trip.from, directions, directions.size) == trip.to
}

pub spec fn has_route(town: Town, trip: Trip) -> Bool {
  any directions: List<Direction> { is_route(town, trip, directions) }
}

// Lengths in claims are in centimeters.
pub spec fn length_of(town: Town, direction: Direction) -> Int {
  town.segments.get(direction.segment)?.length.units else 0
}

pub spec fn distance(town: Town, directions: [Direction]) -> Int {
  claim result >= 0

  directions.sum(direction => length_of(town, direction))
}

pub spec fn is_rest(town: Town, place: Int) -> Bool {
  town.places.get(place)?.is_resting_place == true
}

// The size of the lines up to the first resting place that they reach, or else of them all.
pub spec fn bytes_to_rest(town: Town, directions: [Direction]) -> Int {
  claim result >= 0

  first = directions.first() else return 0
  wording.line_size(town, first)
    + if is_rest(town, first.to) { 0 } else { bytes_to_rest(town, directions[1..]) }
}

// From anywhere along the route, the lines up to the next resting place or the end fit in `room`.
pub spec fn can_send(town: Town, route: [Direction], room: Int) -> Bool {
  route.is_empty() or (bytes_to_rest(town, route) <= room and can_send(town, route[1..], room))
}

// The directions are the start of a whole route, and they end at a resting place.
pub spec fn leads_to_rest(town: Town, trip: Trip, directions: [Direction]) -> Bool {
  last = directions.last() else return false
  town.places.get(last.to)?.is_resting_place == true
    and can_follow(town, trip.access, trip.from, directions)
    and any route: List<Direction> {
      is_route(town, trip, route) and directions.is_prefix_of(route)
    }
}
