// Chooses what to tell a traveler, given that the directions have `room` bytes to fit in.
import ./promises { has_route, is_route, leads_to_rest }
import ./search { Trip }
import ./town { Direction, Meters, Town }
import ./wording { size_of }

// The part of a route that's in one reply. `route_length` also counts the parts that are to come.
pub data Leg { directions: List<Direction>, route_length: Meters }

pub type Plan =
  | arrive(Leg)
  | rest(Leg)
  | no_route
  | no_rest  // There are routes, but each has resting places that are too far apart for the room.

pub fn plan(town: Town, trip: Trip, room: Size) -> Plan {
  require trip.from < town.places.size, trip.to < town.places.size
  claim match result {
    :arrive(leg) => is_route(town, trip, leg.directions)
    :rest(leg) => leads_to_rest(town, trip, leg.directions)
    :no_route => not has_route(town, trip)
    :no_rest => has_route(town, trip)
  }

  claim if result is :arrive(leg) | :rest(leg) { size_of(town, leg.directions) <= room }

  var route = search.shortest_route(town, trip) else return :no_route

  // Later legs count too, or we'd send the traveler off only to strand them halfway.
  if not can_split(town, route, room) {
    route = search.shortest_route(town, trip, room) else return :no_rest
  }

  count = first_leg_size(town, route, room) else panic("the route can be split")
  leg = Leg { directions: route[..count], route_length: town.length_of(route) }
  if count == route.size { :arrive(leg) } else { :rest(leg) }
}

fn can_split(town: Town, route: [Direction], room: Size) -> Bool {
  var remaining = route
  while not remaining.is_empty() {
    count = first_leg_size(town, remaining, room) else return false
    remaining = remaining[count..]
  }

  true
}

// How many directions to send: all if they fit, or else those up to the last resting place that
// fits.
fn first_leg_size(town: Town, route: [Direction], room: Size) -> Size? {
  claim if result is some(count) and count != route.size {
    0 < count < route.size and town.places[route[count - 1].to].is_resting_place
  }

  claim if result is some(count) { size_of(town, route[..count]) <= room }

  var used = 0, count_to_rest: Size? = none
  for at, direction in route {
    invariant used == size_of(town, route[..at]) and used <= room

    used += wording.line(town, direction).size
    if used > room { return count_to_rest }
    if town.places[direction.to].is_resting_place { count_to_rest = at + 1 }
  }

  route.size
}
