import ./samples { sidewalk, town_of, traveler }
import ./town { Incline, Segment }

// Returns the indexes of the route's segments.
fn route(town: Town, from: Size, to: Size) -> List<Size>? {
  var meter = budgets.unlimited.start_meter()
  directions = try shortest_route(town, Trip { from, to, access: traveler() }, edit meter)
  directions.map(direction => direction.segment)
}

test "the shortest route wins, even if it has more segments" {
  town =
    town_of(3, [], [Segment { ..sidewalk(0, 2), length: 20.01 }, sidewalk(0, 1), sidewalk(2, 1)])
  expect route(town, 0, 2) == [1, 2]
  expect route(town, 2, 0) == [2, 1]
}

test "a hill that's too steep to climb can still be the way back" {
  hill = Segment { ..sidewalk(0, 2), up: Incline { slope: 7, curb: 0 } }
  town = town_of(3, [], [hill, sidewalk(0, 1), sidewalk(1, 2)])
  expect route(town, 0, 2) == [1, 2]
  expect route(town, 2, 0) == [0]
}

test "of stairs and a longer ramp between the same places, the route has the ramp" {
  stairs = Segment { ..sidewalk(0, 1), kind: :stairs }
  ramp = Segment { ..sidewalk(0, 1), kind: :ramp, length: 90 }
  expect route(town_of(2, [], [stairs, ramp]), 0, 1) == [1]
  expect route(town_of(2, [], [stairs]), 0, 1) is none
}

test "a traveler who is already there needs no directions" {
  expect route(town_of(1, [], []), 0, 0) == []
}
