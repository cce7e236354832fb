// Spreads out from a trip's start, to find the least that it can cost to get to each place. The
// search works back from the destination, and these bounds tell it which trails are worth its time.
part proofs/bounds

import ./budgets { Meter }
import ./promises { is_passable, is_rest, length_of }
import ./search { Trip }
import ./styles { Room }
import ./town { Direction, Town }

pub type Measure =
  | length             // in centimeters, from the start
  | bytes(room: Room)  // of directions, from the last resting place or else from the start

// No bound is over `ceiling`, which is also the bound of a place that has no cost.
pub data Bounds { costs: List<Size?>, ceiling: Int } where ceiling >= 0

// These rule nothing out, and take no work.
pub fn Bounds.zero() -> Bounds { Bounds { costs: [], ceiling: 0 } }

pub fn Bounds.at(self, place: Size) -> Int {
  if @costs.get(place) is some(some(cost)) { min(cost, @ceiling) } else { @ceiling }
}

// The bounds hold at the start and after any step, so they hold all along any route.
pub spec fn are_bounds(town: Town, trip: Trip, measure: Measure, bounds: Bounds) -> Bool {
  bounds.at(trip.from) == 0 and every way: Direction {
    if is_passable(town, trip.access, way) {
      is_bound_after(town, trip, measure, bounds.at(way.from), way, bounds.at(way.to))
    }
  }
}

// A traveler who has spent `cost`, and can take `way`, has then spent at least `bound`.
spec fn is_bound_after(
  town: Town,
  trip: Trip,
  measure: Measure,
  cost: Int,
  way: Direction,
  bound: Int?,
) -> Bool {
  :bytes(room) = measure else return bound is some(least) and least <= cost + length_of(town, way)
  needed = cost + styles.least_size(town, room.style, trip.from, way)
  spent = if is_rest(town, way.to) { 0 } else { needed }
  needed > room.bytes or (bound is some(least) and least <= spent)
}

data Visit { place: Size, cost: Size }

fn is_cheaper(a: Visit, b: Visit) -> Bool { a.cost < b.cost }

// Lengths are only measured as far out as the destination, so that a short trip stays cheap.
pub fn survey(town: Town, trip: Trip, measure: Measure, edit meter: Meter) -> Bounds {
  require trip.from < town.places.size
  claim if succeeds { are_bounds(town, trip, measure, result) }

  var costs = List<Size?>.filled(town.places.size, none), queue = Heap<Visit>()
  costs[trip.from] = 0
  queue.push(Visit { place: trip.from, cost: 0 }, is_cheaper)
  while queue.pop(is_cheaper) is some(visit) {
    invariant costs.size == town.places.size and costs[trip.from] == 0
    invariant is_heap(queue.items(), is_cheaper)
    invariant are_passed_on(town, trip, measure, costs, queue.items())

    Visit { place, cost } = visit
    if measure is :length and place == trip.to { return Bounds { costs, ceiling: cost } }
    if costs[place] != cost { continue }

    ways = town.ways_into[place]
    meter.spend(ways.size)
    for at, way_in in ways {
      invariant are_passed_on(town, trip, measure, costs, queue.items() + [visit])
      invariant every done in ways[..at] {
        is_passed_on(town, trip, measure, costs, cost, done.reversed())
      }

      way = way_in.reversed()
      if not trip.access.allows(town, way) { continue }
      next = cost_after(town, trip, measure, cost, way) else continue
      if costs[way.to] is some(known) and known <= next { continue }
      costs[way.to] = next
      queue.push(Visit { place: way.to, cost: next }, is_cheaper)
    }
  }

  Bounds { costs, ceiling: Size.largest() + 1 }  // A place that wasn't reached can't be.
}

// Returns none if the way can't fit.
fn cost_after(town: Town, trip: Trip, measure: Measure, cost: Size, way: Direction) -> Size? {
  proved require promises.is_on_map(town.segments, way)

  :bytes(room) = measure else return cost + town.segments[way.segment].length.units
  needed = cost + room.style.least_size(town, trip.from, way)
  if needed > room.bytes { none } else if town.places[way.to].is_resting_place { 0 } else { needed }
}
