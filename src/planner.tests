import ./samples { add_corner, block, blocks, sidewalk, street_of, town_of, traveler }
import ./styles { Style }
import ./town { Segment }
import ./wording

const line_size = "s0-1 p1 sidewalk - 10 0 Rua Direita\n".size

// A street from place 0 to place 6.
fn street(resting_places: [Int]) -> Town {
  town_of(7, resting_places, List.filled_by(6, i => sidewalk(i, i + 1)))
}

fn Leg.summary(self) -> Text {
  "{@directions.map(direction => direction.to)} of {wording.meters(@route_length)} m"
}

fn summary(town: Town, from: Size, to: Size, room: Size, style: Style = :by_segment) -> Text {
  match plan(
    town,
    Trip { from, to, access: traveler() },
    Room { style, bytes: room },
    budgets.unlimited,
  ) {
    :arrive(leg) => "arrive {leg.summary()}"
    :rest(leg) => "rest {leg.summary()}"
    :no_route => "no route"
    :no_rest => "no rest"
  }
}

test "directions that fit exactly are sent whole, and with a byte less they end at a rest" {
  expect summary(street([2, 4]), 0, 6, 6 * line_size) == "arrive [1, 2, 3, 4, 5, 6] of 60 m"
  expect summary(street([2, 4]), 0, 6, 6 * line_size - 1) == "rest [1, 2, 3, 4] of 60 m"
  expect summary(street([2, 4]), 4, 6, 6 * line_size - 1) == "arrive [5, 6] of 20 m"
}

test "a leg never ends where it began" {
  expect summary(street([0, 6]), 0, 6, 5 * line_size) == "no rest"
}

test "nobody is sent to a resting place from which the directions can't go on" {
  expect summary(street([2]), 0, 6, 3 * line_size) == "no rest"
  expect summary(street([2]), 0, 6, 4 * line_size) == "rest [1, 2] of 60 m"
}

test "a trip may have no route, or need no directions" {
  expect summary(town_of(2, [], []), 0, 1, line_size) == "no route"
  expect summary(town_of(2, [], []), 1, 1, line_size) == "arrive [] of 0 m"
}

test "a longer route is taken if only its directions fit" {
  var town = street([])
  town.add_segment(Segment { ..sidewalk(1, 5), length: 70 })
  expect summary(town, 0, 6, 6 * line_size) == "arrive [1, 2, 3, 4, 5, 6] of 60 m"
  expect summary(town, 0, 6, 5 * line_size) == "arrive [1, 5, 6] of 90 m"
}

test "a route may turn aside to a resting place and come back, but not by stairs" {
  segments = List.filled_by(6, i => sidewalk(i, i + 1))
  town = town_of(8, [7], segments + [sidewalk(3, 7)])
  expect summary(town, 0, 6, 4 * line_size) == "rest [1, 2, 3, 7] of 80 m"
  expect summary(town, 7, 6, 4 * line_size) == "arrive [3, 4, 5, 6] of 40 m"

  stairs = Segment { ..sidewalk(3, 7), kind: :stairs }
  expect summary(town_of(8, [7], segments + [stairs]), 0, 6, 4 * line_size) == "no rest"
}

test "a guide's lines are measured as they're joined, to the byte" {
  whole = "s1 p4 N s50,s50,s50,s50 Rua Direita\n".size
  expect summary(street_of(blocks(4)), 0, 4, whole, :by_street) == "arrive [1, 2, 3, 4] of 200 m"
  expect summary(street_of(blocks(4)), 0, 4, whole - 1, :by_street) == "no rest"

  half = "s1 p2 N s50,s50 Rua Direita\n".size
  town = street_of(blocks(4), [2])
  expect summary(town, 0, 4, 2 * half, :by_street) == "arrive [1, 2, 3, 4] of 200 m"
  expect summary(town, 0, 4, 2 * half - 1, :by_street) == "rest [1, 2] of 200 m"
  expect summary(town, 0, 4, half - 1, :by_street) == "no rest"
}

test "long ids in the middle of a line take no room" {
  var town = street_of([])
  middle = add_corner(edit town, "m".repeat(32), 38.701, -9.1)
  end = add_corner(edit town, "end", 38.702, -9.1)
  town.add_segment(Segment { ..sidewalk(0, middle), id: "a" })
  town.add_segment(Segment { ..sidewalk(middle, end), id: "b".repeat(32) })
  room = "a end N s10,s10 Rua Direita\n".size
  expect summary(town, 0, end, room, :by_street) == "arrive [1, 2] of 20 m"

  // A shortcut that doesn't fit makes the search count bytes too.
  town.add_segment(Segment { ..sidewalk(end, add_corner(edit town, "far", 38.702, -9.0)), id: "c" })
  town.add_segment(Segment { ..sidewalk(0, 3), name: "n".repeat(100) })
  expect summary(town, 0, 3, room + "c far E s10 Rua Direita\n".size, :by_street)
    == "arrive [1, 2, 3] of 30 m"
}

test "a guide goes back a segment if only that makes its first line fit" {
  town = street_of([
    Segment { ..block(1), name: "" },
    Segment { ..block(2), id: "i".repeat(32), name: "" },
  ])
  room = "s1 p0 S s50\ns1 p2 N s50,s50\n".size
  expect summary(town, 1, 2, room, :by_street) == "arrive [0, 1, 2] of 150 m"
  expect summary(town, 1, 2, room - 1, :by_street) == "no rest"
}
