import ./samples { sidewalk, town_of, traveler }
import ./town { Segment }

const line_size = "s0-1 p1 sidewalk - 10 0 Rua Direita\n".size

// A street from place 0 to place 6.
fn street(resting_places: [Int]) -> Town {
  town_of(7, resting_places, List.filled_by(6, i => sidewalk(i, i + 1)))
}

fn Leg.summary(self) -> Text {
  "{@directions.map(direction => direction.to)} of {wording.meters(@route_length)} m"
}

fn summary(town: Town, from: Size, to: Size, room: Size) -> Text {
  match plan(town, Trip { from, to, access: traveler() }, room) {
    :arrive(leg) => "arrive {leg.summary()}"
    :rest(leg) => "rest {leg.summary()}"
    :no_route => "no route"
    :no_rest => "no rest"
  }
}

test "directions that fit exactly are sent whole, and with a byte less they end at a rest" {
  expect summary(street([2, 4]), 0, 6, 6 * line_size) == "arrive [1, 2, 3, 4, 5, 6] of 60 m"
  expect summary(street([2, 4]), 0, 6, 6 * line_size - 1) == "rest [1, 2, 3, 4] of 60 m"
  expect summary(street([2, 4]), 4, 6, 6 * line_size - 1) == "arrive [5, 6] of 20 m"
}

test "a leg never ends where it began" {
  expect summary(street([0, 6]), 0, 6, 5 * line_size) == "no rest"
}

test "nobody is sent to a resting place from which the directions can't go on" {
  expect summary(street([2]), 0, 6, 3 * line_size) == "no rest"
  expect summary(street([2]), 0, 6, 4 * line_size) == "rest [1, 2] of 60 m"
}

test "a trip may have no route, or need no directions" {
  expect summary(town_of(2, [], []), 0, 1, line_size) == "no route"
  expect summary(town_of(2, [], []), 1, 1, line_size) == "arrive [] of 0 m"
}

test "a longer route is taken if only its directions fit" {
  var town = street([])
  town.add_segment(Segment { ..sidewalk(1, 5), length: 70 })
  expect summary(town, 0, 6, 6 * line_size) == "arrive [1, 2, 3, 4, 5, 6] of 60 m"
  expect summary(town, 0, 6, 5 * line_size) == "arrive [1, 5, 6] of 90 m"
}

test "a route may turn aside to a resting place and come back, but not by stairs" {
  segments = List.filled_by(6, i => sidewalk(i, i + 1))
  town = town_of(8, [7], segments + [sidewalk(3, 7)])
  expect summary(town, 0, 6, 4 * line_size) == "rest [1, 2, 3, 7] of 80 m"
  expect summary(town, 7, 6, 4 * line_size) == "arrive [3, 4, 5, 6] of 40 m"

  stairs = Segment { ..sidewalk(3, 7), kind: :stairs }
  expect summary(town_of(8, [7], segments + [stairs]), 0, 6, 4 * line_size) == "no rest"
}
