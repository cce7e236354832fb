// Why a route can be sent a leg at a time, and why what's left of a best route is one too.
part of planner

proof fn can_send_leg(town: Town, route: [Direction], room: Room, count: Int) {
  require can_stop_after(town, route, room, count)
  decreases count
  claim bytes_to_rest(town, room.style, route) <= size_of(town, room.style, route[..count])
  claim if can_send(town, route[count..], room) { can_send(town, route, room) }

  if count > 1 { can_send_leg(town, route[1..], room, count - 1) }
}

proof fn has_first_leg(town: Town, route: [Direction], room: Room) {
  require bytes_to_rest(town, room.style, route) <= room.bytes
  decreases route.size
  claim any count in 0..=route.size { can_stop_after(town, route, room, count) }

  if route.size > 1 and not is_rest(town, route[0].to) { has_first_leg(town, route[1..], room) }
}

proof fn can_send_rest(town: Town, route: [Direction], room: Room, count: Int) {
  require can_send(town, route, room), 0 <= count <= route.size
  decreases count
  claim can_send(town, route[count..], room)

  if count > 0 { can_send_rest(town, route[1..], room, count - 1) }
}

// Some route from the end of the leg can be sent, and the best is as long as what was left.
proof fn leads_on(town: Town, trip: Trip, room: Room, leg: Leg) {
  require leads_to_rest(town, trip, room, leg)
  claim leg.directions.last() is some(last)
    and is_rest(town, last.to)
    and distance(town, leg.directions) > 0
  claim leg.directions.last() is some(last) and any onward: promises.Route {
    is_best_route(town, Trip { ..trip, from: last.to }, room, onward)
      and distance(town, onward) == leg.route_length.units - distance(town, leg.directions)
  }

  prove every route: promises.Route {
    if is_best_route(town, trip, room, route)
        and is_first_leg(town, route, room, leg.directions)
        and leg.directions.size < route.size {
      is_best_route(
        town,
        Trip { ..trip, from: route[leg.directions.size - 1].to },
        room,
        route[leg.directions.size..],
      )
        and distance(town, route)
          == distance(town, leg.directions) + distance(town, route[leg.directions.size..])
        and distance(town, leg.directions) > 0
    }
  } by {
    rest_is_best(town, trip, room, route, leg.directions.size)
  }
}

proof fn rest_is_best(town: Town, trip: Trip, room: Room, route: [Direction], count: Int) {
  require is_best_route(town, trip, room, route)
  require count < route.size, can_stop_after(town, route, room, count)

  spec onward = Trip { ..trip, from: route[count - 1].to }
  claim is_best_route(town, onward, room, route[count..])
  claim distance(town, route) == distance(town, route[..count]) + distance(town, route[count..])
  claim distance(town, route[..count]) > 0

  can_send_rest(town, route, room, count)
  prove is_route(town, onward, route[count..])
  prove distance(town, route) == distance(town, route[..count]) + distance(town, route[count..])
  prove every other: promises.Route {
    if is_route(town, onward, other) and can_send(town, other, room) {
      distance(town, route[count..]) <= distance(town, other)
    }
  } by {
    joined = route[..count] + other
    prove joined[..count] == route[..count] and joined[count..] == other
    can_send_leg(town, joined, room, count)
    routes_join(town, trip, route[..count], other)
    prove distance(town, joined) == distance(town, route[..count]) + distance(town, other)
    prove distance(town, route) <= distance(town, joined)
  }
}

proof fn routes_join(town: Town, trip: Trip, start: [Direction], end: [Direction]) {
  require start.size > 0, can_follow(town, trip.access, trip.from, start)
  require is_route(town, Trip { ..trip, from: start[start.size - 1].to }, end)
  claim is_route(town, trip, start + end)
}
