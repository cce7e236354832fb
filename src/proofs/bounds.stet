// Why a survey's costs are bounds.
part of bounds

// If the traveler can take `way`, then the cost at its end allows for `cost` at its start.
spec fn is_passed_on(
  town: Town,
  trip: Trip,
  measure: Measure,
  costs: [Size?],
  cost: Int,
  way: Direction,
) -> Bool {
  if not is_passable(town, trip.access, way) { return true }
  way.to < costs.size and is_bound_after(town, trip, measure, cost, way, costs[way.to])
}

// Each place's cost has been passed on to its neighbors, or is queued to be.
spec fn are_passed_on(
  town: Town,
  trip: Trip,
  measure: Measure,
  costs: [Size?],
  queue: [Visit],
) -> Bool {
  every way: Direction {
    if way.from < costs.size and costs[way.from] is some(cost) {
      is_passed_on(town, trip, measure, costs, cost, way)
        or any visit in queue { visit.place == way.from and visit.cost == cost }
    }
  }
}
