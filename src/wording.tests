import ./samples { sidewalk, town_of }
import ./town { Incline, Segment }

fn heading_after(north: F64, east: F64) -> Text {
  from = Place { id: "a", latitude: 60.0, longitude: 179.9995, is_resting_place: false }
  heading(from, Place { ..from, latitude: 60.0 + north, longitude: 179.9995 + east }).word
}

// At this latitude, a degree east is half as far as a degree north.
test heading_after {
  0.001, 0.0     => "N"
  0.001, 0.0005  => "N"
  0.0002, 0.0004 => "NE"
  0.0, -359.999  => "E"
  -0.001, 0.0    => "S"
  -0.001, -0.002 => "SW"
  0.0, -0.001    => "W"
  0.0, 0.0       => "-"
}

test "a line gives the slopes as the traveler meets them" {
  hump = Segment {
    ..sidewalk(0, 1),
    up: Incline { slope: 4.5, curb: 0 },
    down: Incline { slope: 10, curb: 0 },
  }

  town = town_of(2, [], [hump, Segment { ..sidewalk(1, 0), length: 0.5, name: "" }])
  expect line(town, Direction { segment: 0, from: 0, to: 1 })
    == "s0-1 p1 sidewalk - 10 +4.5/-10 Rua Direita\n"
  expect line(town, Direction { segment: 0, from: 1, to: 0 })
    == "s0-1 p0 sidewalk - 10 +10/-4.5 Rua Direita\n"
  expect line(town, Direction { segment: 1, from: 0, to: 1 }) == "s1-0 p1 sidewalk - 0.5 0\n"
}
