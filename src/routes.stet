// Answers a request for a route, whether by ROUTE or by GUIDE.
import ./access { Access }
import ./budgets { Budget }
import ./closures { Closure }
import ./planner { Leg, Plan }
import ./promises { has_route, with_closed }
import ./requests { RouteRequest }
import ./search { Trip }
import ./styles { Room, Style }
import ./town { Town }
import ./wording

// This much of a packet is kept for the first line, so where a leg ends doesn't depend on the tag.
const first_line_room = 48

// This holds the first line and the longest direction or `CLOSED` line that a map can give.
pub const min_packet_size = 256

spec fn has_place(town: Town, id: Str) -> Bool {
  any place in town.places { place.id == id }
}

spec fn tells(town: Town, style: Style, plan: Plan, reply: [u8]) -> Bool {
  match plan {
    :arrive(leg) => reply
      == "ARRIVE {wording.meters(leg.route_length)}\n" + styles.text_of(town, style, leg.directions)
    :rest(leg) => reply
      == "REST {wording.meters(leg.route_length)}\n" + styles.text_of(town, style, leg.directions)
    :no_route => reply.starts_with("NO-ROUTE\n")
    :no_rest => reply == "NO-REST\n"
  }
}

// After its first line, the reply lists the closures that are in the way, as far as they fit.
spec fn tells_closures(town: Town, trip: Trip, room: Int, reply: [u8]) -> Bool {
  reply.starts_with("NO-ROUTE\n") and any found: List<Closure> {
    closures.are_in_the_way(town, trip, found) and closures.lists(reply[9..], found, room - 9)
  }
}

spec fn is_hopeless(town: Town, trip: Trip) -> Bool {
  every closed: Set<Text> { not has_route(town, with_closed(trip, closed)) }
}

// Returns the reply, without its tag. The plan and the `CLOSED` lines each get the whole budget.
pub fn answer(
  town: Town,
  request: RouteRequest,
  closed_elevators: Set<Text>,
  packet_size: Size,
  tag_size: Size,
  budget: Budget,
) -> Text {
  require packet_size >= min_packet_size, tag_size <= requests.max_tag_size

  // The reply fits in its packet, along with its tag and a space.
  claim if succeeds { tag_size + 1 + result.size <= packet_size }

  // It tells the plan for the request's own places and limits, and for these closures.
  claim fails or every from, start in town.places {
    every to, end in town.places {
      if start.id == request.from and end.id == request.to {
        trip = Trip { from, to, access: Access { limits: request.limits, closed_elevators } }
        room = Room { style: request.style, bytes: packet_size - 48 }
        tells(town, request.style, planner.plan(town, trip, room, budget), result)
          and result.starts_with("NO-ROUTE\n") == not has_route(town, trip)
      }
    }
  }

  // Without a route, it names the elevators in the way, and names none just if waiting won't help.
  claim fails or every from, start in town.places {
    every to, end in town.places {
      trip = Trip { from, to, access: Access { limits: request.limits, closed_elevators } }
      if start.id == request.from and end.id == request.to and not has_route(town, trip) {
        tells_closures(town, trip, packet_size - tag_size - 1, result)
          and (result == "NO-ROUTE\n") == is_hopeless(town, trip)
      }
    }
  }

  claim if not has_place(town, request.from) {
    succeeds and result == "UNKNOWN {request.from}\n"
  } else if not has_place(town, request.to) {
    succeeds and result == "UNKNOWN {request.to}\n"
  }

  from = town.find_place(request.from) else return "UNKNOWN {request.from}\n"
  to = town.find_place(request.to) else return "UNKNOWN {request.to}\n"
  trip = Trip { from, to, access: Access { limits: request.limits, closed_elevators } }
  room = Room { style: request.style, bytes: packet_size - first_line_room }
  match planner.plan(town, trip, room, budget) {
    :arrive(leg) => describe(town, request.style, "ARRIVE", leg)
    :rest(leg) => describe(town, request.style, "REST", leg)
    :no_route => describe_no_route(town, trip, packet_size - tag_size - 1, budget)
    :no_rest => "NO-REST\n"
  }
}

fn describe(town: Town, style: Style, ending: Str, leg: Leg) -> Text {
  proved require promises.are_on_map(town, leg.directions)
  proved require ending == "ARRIVE" or ending == "REST"
  claim not result.starts_with("NO-ROUTE\n")

  "{ending} {wording.meters(leg.route_length)}\n" + styles.lines(town, style, leg.directions)
}

fn describe_no_route(town: Town, trip: Trip, room: Size, budget: Budget) -> Text {
  proved require trip.from < town.places.size and trip.to < town.places.size
  proved require not has_route(town, trip) and room >= 150
  claim if succeeds {
    result.size <= room and tells_closures(town, trip, room, result)
  }

  claim if succeeds { (result == "NO-ROUTE\n") == is_hopeless(town, trip) }

  first_line = "NO-ROUTE\n"
  first_line + closures.lines(closures.in_the_way(town, trip, budget), room - first_line.size)
}
