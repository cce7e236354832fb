// Small towns and travelers, for the other modules' tests.
import ./access { Access, Limits }
import ./town { Incline, Place, Segment, Town }

pub const level = Incline { slope: 0, curb: 0 }

pub fn traveler() -> Access {
  limits = Limits {
    up: Incline { slope: 5, curb: 20 },
    down: Incline { slope: 8, curb: 50 },
    width: 800,
    cobbles: :flat,
  }

  Access { limits, closed_elevators: Set.of(["broken"]) }
}

// A segment that's easy for anyone.
pub fn sidewalk(from: Size, to: Size) -> Segment {
  Segment {
    id: "s{from}-{to}",
    from,
    to,
    kind: :sidewalk,
    elevator: none,
    length: 10,
    up: level,
    down: level,
    width: 2000,
    cobbles: :absent,
    name: "Rua Direita",
  }
}

// The places are named p0, p1 and so on.
pub fn town_of(place_count: Size, resting_places: [Int], segments: [Segment]) -> Town {
  var town = Town.new()
  for i in 0..place_count {
    town.add_place(Place {
      id: "p{i}",
      latitude: 38.7,
      longitude: -9.1,
      is_resting_place: resting_places.has(i),
    })
  }

  for segment in segments { town.add_segment(segment) }
  town
}
