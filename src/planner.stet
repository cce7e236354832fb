// Chooses what to tell a traveler, given the room that the directions have to fit in.
part proofs/planner

import ./budgets { Budget }
import ./promises {
  are_on_map, bytes_to_rest, can_follow, can_send, can_stop_after, distance, fits_after_rests,
  has_route, has_route_to_send, is_best_route, is_first_leg, is_rest, is_route, place_after,
}
import ./search { Trip }
import ./styles { Room, size_of, Style }
import ./town { Direction, Meters, Town }

// The part of a route that's in one reply. `route_length` also counts the parts that are to come.
pub data Leg { directions: List<Direction>, route_length: Meters }

pub type Plan =
  | arrive(Leg)
  | rest(Leg)
  | no_route
  | no_rest  // There are routes, but each has resting places that are too far apart for the room.

// The leg is the first of a best route, and the route goes on after it.
pub spec fn leads_to_rest(town: Town, trip: Trip, room: Room, leg: Leg) -> Bool {
  any route: promises.Route {
    is_best_route(town, trip, room, route)
      and is_first_leg(town, route, room, leg.directions)
      and leg.directions.size < route.size
      and leg.route_length.units == distance(town, route)
  }
}

pub fn plan(town: Town, trip: Trip, room: Room, budget: Budget) -> Plan {
  require trip.from < town.places.size, trip.to < town.places.size
  claim fails or match result {
    :arrive(leg) => is_best_route(town, trip, room, leg.directions)
      and leg.route_length.units == distance(town, leg.directions)
    :rest(leg) => leads_to_rest(town, trip, room, leg)
    :no_route => not has_route(town, trip)
    :no_rest => has_route(town, trip) and not has_route_to_send(town, trip, room)
  }

  // Whatever route they're taken from, the directions can be followed, and they fit.
  claim if succeeds and result is :arrive(leg) | :rest(leg) {
    can_follow(town, trip.access, trip.from, leg.directions)
      and size_of(town, room.style, leg.directions) <= room.bytes
  }

  var meter = budget.start_meter()
  var route = search.shortest_route(town, trip, edit meter) else return :no_route

  // Later legs count too, or we'd send the traveler off only to strand them halfway.
  if not can_split(town, route, room) {
    route = search.shortest_route(town, trip, edit meter, room) else return :no_rest
  }

  prove is_best_route(town, trip, room, route)

  // So the panic can't happen.
  prove can_stop_after(town, route, room, count_to_rest(town, route)) by {
    has_first_leg(town, route, room.style)
  }

  count = first_leg_size(town, route, room) else panic("the route can be split")
  leg = Leg { directions: route[..count], route_length: town.length_of(route) }
  if count == route.size { :arrive(leg) } else { :rest(leg) }
}

// With the same limits, closures and room, a traveler who asks again at a rest is given directions
// again. What's left is shorter by just what they've traveled, so they arrive in the end.
pub proof fn asking_again_leads_on(
  town: Town,
  trip: Trip,
  room: Room,
  first: Budget,
  second: Budget,
) {
  require trip.from < town.places.size, trip.to < town.places.size
  claim if plan(town, trip, room, first) returns :rest(leg)
      and leg.directions.last() is some(last)
      and plan(town, Trip { ..trip, from: last.to }, room, second) returns again {
    again is :arrive(next) | :rest(next)
      and next.route_length.units == leg.route_length.units - distance(town, leg.directions)
      and 0 <= next.route_length < leg.route_length
  }

  if plan(town, trip, room, first) returns :rest(leg) { leads_on(town, trip, room, leg) }
}

// GUIDE gives directions wherever ROUTE would, by a way that's no longer, and they agree on whether
// there's a route at all.
pub proof fn guide_is_never_worse(
  town: Town,
  trip: Trip,
  bytes: Size,
  first: Budget,
  second: Budget,
) {
  require trip.from < town.places.size, trip.to < town.places.size
  claim if plan(town, trip, Room { style: :by_segment, bytes }, first) returns routed
      and plan(town, trip, Room { style: :by_street, bytes }, second) returns guided {
    (routed is :no_route) == (guided is :no_route)
      and if routed is :arrive(leg) | :rest(leg) {
        guided is :arrive(better) | :rest(better) and better.route_length <= leg.route_length
      }
  }

  prove every route: promises.Route {
    if is_route(town, trip, route) and can_send(town, route, Room { style: :by_segment, bytes }) {
      can_send(town, route, Room { style: :by_street, bytes })
    }
  } by {
    styles.guide_fits_too(town, route, bytes)
  }
}

fn can_split(town: Town, route: [Direction], room: Room) -> Bool {
  proved require are_on_map(town, route)
  claim if result { can_send(town, route, room) }

  var remaining = route
  while not remaining.is_empty() {
    count = first_leg_size(town, remaining, room) else return false
    proof can_send_leg(town, remaining, room, count)
    remaining = remaining[count..]
  }

  true
}

// How many directions to send: all if they fit, or else those up to the last resting place that
// fits.
fn first_leg_size(town: Town, route: [Direction], room: Room) -> Size? {
  proved require are_on_map(town, route)
  claim if result is some(count) { can_stop_after(town, route, room, count) }
  claim every other in 0..=route.size {
    if can_stop_after(town, route, room, other) { result is some(count) and other <= count }
  }

  // No line runs past a rest, so the parts between them can be measured one at a time.
  var used = 0, count: Size = 0
  for at, direction in route {
    invariant count <= at
      and used == size_of(town, room.style, route[..count])
      and used <= room.bytes
    invariant count == 0 or count == route.size or is_rest(town, route[count - 1].to)
    invariant every i in count..at { i + 1 < route.size and not is_rest(town, route[i].to) }

    if at + 1 < route.size and not town.places[direction.to].is_resting_place { continue }
    used += styles.lines(town, room.style, route[count..at + 1]).size
    proof splits_at_rest(town, room.style, route, count, at + 1)
    prove every end in at + 1..=route.size { used <= size_of(town, room.style, route[..end]) } by {
      splits_at_rest(town, room.style, route, at + 1, end)
    }

    if used > room.bytes {
      return if count > 0 { count } else { none }
    }

    count = at + 1
  }

  route.size
}
