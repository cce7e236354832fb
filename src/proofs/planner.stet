// Why a route can be sent a leg at a time, and why what's left of a best route is one too.
part of planner

proof fn can_send_leg(town: Town, route: [Direction], room: Room, count: Int) {
  require can_stop_after(town, route, room, count)
  claim if can_send(town, route[count..], room) { can_send(town, route, room) }

  leg_fits(town, route, room, count)
}

proof fn leg_fits(town: Town, route: [Direction], room: Room, count: Int) {
  require count == route.size or (0 < count < route.size and is_rest(town, route[count - 1].to))
  decreases count

  spec size = size_of(town, room.style, route[..count])
  claim bytes_to_rest(town, room.style, route) <= size
  claim if can_send(town, route[count..], room)
      and later_size(town, room.style, route[..count]) <= room.bytes {
    fits_after_rests(town, route, room)
  }

  claim later_size(town, room.style, route[..count]) <= size

  if count > 1 { leg_fits(town, route[1..], room, count - 1) }
}

// The size of the lines after the first resting place.
spec fn later_size(town: Town, style: Style, route: [Direction]) -> Int {
  claim result == size_of(town, style, route) - bytes_to_rest(town, style, route)
  claim result >= 0

  first = route.first() else return 0
  if is_rest(town, first.to) {
    size_of(town, style, route[1..])
  } else {
    later_size(town, style, route[1..])
  }
}

// How many directions there are up to the first resting place, or else in all.
spec fn count_to_rest(town: Town, route: [Direction]) -> Int {
  claim result == route.size or (0 < result < route.size and is_rest(town, route[result - 1].to))

  first = route.first() else return 0
  1 + if is_rest(town, first.to) { 0 } else { count_to_rest(town, route[1..]) }
}

proof fn has_first_leg(town: Town, route: [Direction], style: Style) {
  decreases route.size

  spec count = count_to_rest(town, route)
  claim size_of(town, style, route[..count]) == bytes_to_rest(town, style, route)

  if route.size > 1 and not is_rest(town, route[0].to) { has_first_leg(town, route[1..], style) }
}

proof fn can_send_rest(town: Town, route: [Direction], room: Room, count: Int) {
  require fits_after_rests(town, route, room),
    0 < count <= route.size,
    is_rest(town, route[count - 1].to)
  decreases count
  claim can_send(town, route[count..], room)

  if count > 1 { can_send_rest(town, route[1..], room, count - 1) }
}

// No line runs past a rest, so the lines before it are the same however the route goes on.
proof fn splits_at_rest(town: Town, style: Style, route: [Direction], count: Int, end: Int) {
  require 0 <= count <= end <= route.size,
    count == 0 or count == end or is_rest(town, route[count - 1].to)
  claim size_of(town, style, route[..end])
    == size_of(town, style, route[..count]) + size_of(town, style, route[count..end])
}

// Some route from the end of the leg can be sent, and the best is as long as what was left.
proof fn leads_on(town: Town, trip: Trip, room: Room, leg: Leg) {
  require leads_to_rest(town, trip, room, leg)
  claim leg.directions.last() is some(last)
    and is_rest(town, last.to)
    and distance(town, leg.directions) > 0
  claim leg.directions.last() is some(last) and any onward: promises.Route {
    is_best_route(town, Trip { ..trip, from: last.to }, room, onward)
      and distance(town, onward) == leg.route_length.units - distance(town, leg.directions)
  }

  prove every route: promises.Route {
    if is_best_route(town, trip, room, route)
        and is_first_leg(town, route, room, leg.directions)
        and leg.directions.size < route.size {
      is_best_route(
        town,
        Trip { ..trip, from: route[leg.directions.size - 1].to },
        room,
        route[leg.directions.size..],
      )
        and distance(town, route)
          == distance(town, leg.directions) + distance(town, route[leg.directions.size..])
        and distance(town, leg.directions) > 0
    }
  } by {
    rest_is_best(town, trip, room, route, leg.directions.size)
  }
}

proof fn rest_is_best(town: Town, trip: Trip, room: Room, route: [Direction], count: Int) {
  require is_best_route(town, trip, room, route)
  require count < route.size, can_stop_after(town, route, room, count)

  spec onward = Trip { ..trip, from: route[count - 1].to }
  claim is_best_route(town, onward, room, route[count..])
  claim distance(town, route) == distance(town, route[..count]) + distance(town, route[count..])
  claim distance(town, route[..count]) > 0

  can_send_rest(town, route, room, count)
  prove is_route(town, onward, route[count..])
  prove every other: promises.Route {
    if is_route(town, onward, other) and can_send(town, other, room) {
      distance(town, route[count..]) <= distance(town, other)
    }
  } by {
    joined = route[..count] + other
    can_send_leg(town, joined, room, count)
    routes_join(town, trip, route[..count], other)
    prove distance(town, joined) == distance(town, route[..count]) + distance(town, other)
  }
}

proof fn routes_join(town: Town, trip: Trip, start: [Direction], end: [Direction]) {
  require start.size > 0, can_follow(town, trip.access, trip.from, start)
  require is_route(town, Trip { ..trip, from: start[start.size - 1].to }, end)
  claim is_route(town, trip, start + end)
}
