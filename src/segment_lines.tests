import ./samples { sidewalk, town_of }
import ./town { Incline }

test "a line gives the slopes as the traveler meets them" {
  hump = Segment {
    ..sidewalk(0, 1),
    up: Incline { slope: 4.5, curb: 0 },
    down: Incline { slope: 10, curb: 0 },
  }

  town = town_of(2, [], [hump, Segment { ..sidewalk(1, 0), length: 0.5, name: "" }])
  expect line(town, Direction { segment: 0, from: 0, to: 1 })
    == "s0-1 p1 sidewalk - 10 +4.5/-10 Rua Direita\n"
  expect line(town, Direction { segment: 0, from: 1, to: 0 })
    == "s0-1 p0 sidewalk - 10 +10/-4.5 Rua Direita\n"
  expect line(town, Direction { segment: 1, from: 0, to: 1 }) == "s1-0 p1 sidewalk - 0.5 0\n"
}
