// Small towns and travelers, for the other modules' tests.
import ./access { Access, Limits }
import ./town { Incline, Place, Segment, Town }

pub const level = Incline { slope: 0, curb: 0 }

pub fn traveler() -> Access {
  limits = Limits {
    up: Incline { slope: 5, curb: 20 },
    down: Incline { slope: 8, curb: 50 },
    width: 800,
    cobbles: :flat,
  }

  Access { limits, closed_elevators: Set.of(["broken"]) }
}

// A segment that's easy for anyone.
pub fn sidewalk(from: Size, to: Size) -> Segment {
  Segment {
    id: "s{from}-{to}",
    from,
    to,
    kind: :sidewalk,
    elevator: none,
    length: 10,
    up: level,
    down: level,
    width: 2000,
    cobbles: :absent,
    name: "Rua Direita",
  }
}

pub fn as_elevator(segment: Segment, elevator: Str, name: Str) -> Segment {
  Segment { ..segment, kind: :elevator, elevator: "{elevator}", name }
}

// The places are named p0, p1 and so on.
pub fn town_of(place_count: Size, resting_places: [Int], segments: [Segment]) -> Town {
  var town = Town.new()
  for i in 0..place_count {
    town.add_place(Place {
      id: "p{i}",
      latitude: 38.7,
      longitude: -9.1,
      is_resting_place: resting_places.has(i),
    })
  }

  for segment in segments { town.add_segment(segment) }
  town
}

// A level sidewalk of 50 meters, which leads north to p`to` from the place before it.
pub fn block(to: Size) -> Segment {
  Segment { ..sidewalk(to - 1, to), id: "s{to}", length: 50, width: 1500 }
}

pub fn blocks(count: Size) -> List<Segment> { List.filled_by(count, i => block(i + 1)) }

// A place for each end of the blocks, from p0 in the south.
pub fn street_of(blocks: [Segment], resting_places: [Int] = []) -> Town {
  var town = Town.new()
  for i in 0..=blocks.size {
    town.add_place(Place {
      id: "p{i}",
      latitude: 38.7 + F64(i) * 0.0005,
      longitude: -9.1,
      is_resting_place: resting_places.has(i),
    })
  }

  for segment in blocks { town.add_segment(segment) }
  town
}

// Adds a place that isn't a rest, and returns its index.
pub fn add_corner(edit town: Town, id: Str, latitude: F64, longitude: F64) -> Size {
  town.add_place(Place { id, latitude, longitude, is_resting_place: false })
  town.places.size - 1
}
