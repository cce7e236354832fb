import ./samples { add_corner, block, blocks, sidewalk, street_of }
import ./town { Incline }

const northward = List.filled_by(4, i => Direction { segment: i, from: i, to: i + 1 })
const southward = northward.reversed().map(direction => direction.reversed())

test "a line has a piece for each segment, with its slopes as the traveler meets them" {
  town = street_of([
    Segment {
      ..block(1),
      length: 80.5,
      up: Incline { slope: 2, curb: 0 },
      down: Incline { slope: 4, curb: 0 },
    },
    Segment { ..block(2), kind: :crossing, length: 12 },
    Segment { ..block(3), kind: :ramp, length: 6, up: Incline { slope: 4.25, curb: 0 } },
    block(4),
  ])

  expect lines(town, northward) == "s1 p4 N s80.5+2/-4,c12,r6+4.25,s50 Rua Direita\n"
  expect lines(town, southward) == "s4 p0 S s50,r6-4.25,c12,s80.5+4/-2 Rua Direita\n"
  expect lines(town, []) == ""
}

test "a line ends at a resting place" {
  expect lines(street_of(blocks(4), [2]), northward)
    == "s1 p2 N s50,s50 Rua Direita\ns3 p4 N s50,s50 Rua Direita\n"
}

test "an empty name is left out, and only joins another empty one" {
  var segments = blocks(4)
  segments[2].name = ""
  expect lines(street_of(segments), northward)
    == "s1 p2 N s50,s50 Rua Direita\ns3 p3 N s50\ns4 p4 N s50 Rua Direita\n"

  for edit segment in segments { segment.name = "" }
  expect lines(street_of(segments), northward) == "s1 p4 N s50,s50,s50,s50\n"
}

test "an elevator has a line of its own" {
  lift = Segment { ..block(3), kind: :elevator, elevator: "lift" }
  expect lines(street_of([block(1), block(2), lift, block(4)]), northward)
    == "s1 p2 N s50,s50 Rua Direita\ns3 p3 N e50 Rua Direita\ns4 p4 N s50 Rua Direita\n"
}

fn street_with_stairs_to(latitude: F64, longitude: F64) -> Town {
  var town = street_of(blocks(4))
  top = add_corner(edit town, "q", latitude, longitude)
  town.add_segment(Segment { ..sidewalk(2, top), kind: :stairs, name: "" })
  town
}

test "a line ends at a fork, but not at a side street" {
  fork = street_with_stairs_to(38.7015, -9.1001)
  expect lines(fork, northward) == "s1 p2 N s50,s50 Rua Direita\ns3 p4 N s50,s50 Rua Direita\n"
  expect lines(fork, southward) == "s4 p0 S s50,s50,s50,s50 Rua Direita\n"

  side_street = street_with_stairs_to(38.701, -9.099)
  expect lines(side_street, northward) == "s1 p4 N s50,s50,s50,s50 Rua Direita\n"
  expect lines(side_street, southward) == "s4 p0 S s50,s50,s50,s50 Rua Direita\n"
}
