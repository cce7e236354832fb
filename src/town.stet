// The sidewalk map. Places and segments are referred to by their indexes in the Town's lists.
part proofs/town

import ./ids { Id }
import ./promises
import ./street_lines
import ./wording
import ./segment_lines

pub type Percent = Decimal(2)
pub type Slope = Percent where it >= 0
pub type Millimeters = Int where it >= 0
pub type Meters = Decimal(2)

// No segment is free to travel, so each reply brings the traveler closer.
pub type Length = Meters where 0 < it <= 100_000

// A name ends a line of a reply, so it mustn't be able to begin another.
pub type Name = Text
  where it.size <= 100 and not it.chars.any(char => char.is_unsafe_to_print()),
    "must be at most 100 bytes, with no control characters"

pub type Kind = sidewalk | crossing | ramp | stairs | elevator

pub table Cobbles | word: Str | roughness: Int {
  absent          | "none"    | 0
  flat            | "flat"    | 1
  rough           | "rough"   | 2
}

pub fn Cobbles.from_word(word: Str) -> Cobbles? { Cobbles.all.first_where(it => it.word == word) }

pub data Place { id: Id, latitude: F64, longitude: F64, is_resting_place: Bool }

// The compass points come first, and go clockwise.
pub table Heading | word: Str {
  north           | "N"
  northeast       | "NE"
  east            | "E"
  southeast       | "SE"
  south           | "S"
  southwest       | "SW"
  west            | "W"
  northwest       | "NW"
  vertical        | "-"
}

// The steepest slope and the tallest curb, either going up or going down.
pub data Incline { slope: Slope, curb: Millimeters }

// A segment can be traveled either way. `up` and `down` are as met on the way from `from` to `to`.
pub data Segment {
  id: Id,
  from: Size,
  to: Size,
  kind: Kind,
  elevator: Id?,  // An elevator with more than two stops has several segments.
  length: Length,
  up: Incline,
  down: Incline,
  width: Millimeters,
  cobbles: Cobbles,
  name: Name,
} where from != to and (kind is :elevator) == (elevator is not none)

// What goes up and what goes down, for someone who sets out from this end of the segment.
pub fn Segment.inclines_from(self, end: Size) -> (Incline, Incline) {
  if end == @from { (@up, @down) } else { (@down, @up) }
}

// One segment, traveled one way.
pub data Direction { segment: Size, from: Size, to: Size }

pub fn Direction.reversed(self) -> Direction { Direction { ..self, from: @to, to: @from } }

// Numbers the map's directions, two for each segment.
pub fn Direction.index(self) -> Size {
  2 * @segment + if @from < @to { 0 } else { 1 }
}

// Something that's known of a segment, on the way to the end with the higher index and on the way
// back. A search can then pick one without fetching the segment.
data BothWays<T: Copy> { ascending: T, descending: T }

fn BothWays.along(self, direction: Direction) -> T {
  if direction.from < direction.to { @ascending } else { @descending }
}

// How many segments leave a place with some heading.
type Exits = zero | one | several

fn Exits.and_another(self) -> Exits {
  if self is :zero { :one } else { :several }
}

pub type Town {
  pub readonly places: List<Place> = [],
  pub readonly segments: List<Segment> = [],
  pub readonly ways_into: List<List<Direction>> = [],    // for each place
  segment_line_sizes: List<BothWays<Size>> = [],         // ROUTE's, for each segment
  street_lines: List<BothWays<street_lines.Line>> = [],  // GUIDE's, for each segment
  exits: List<[Exits; 9]> = [],                          // for each place and heading
  place_indexes: Map<Text, Size> = Map(),
  pub readonly elevators: Map<Text, List<Id>> = Map(),  // the ids of each one's segments
}
  claim @ways_into.size == @places.size
  claim every id, index in @place_indexes { index < @places.size and @places[index].id == id }
  claim every index, place in @places { @place_indexes.get(place.id) == index }

  // Every elevator that a route could use is one that an operator can close, with all of its
  // segments, and there are no others.
  claim every segment in @segments {
    if segment.elevator is some(elevator) {
      @elevators.get(elevator) is some(ids) and ids.has(segment.id)
    }
  }
  claim every elevator, ids in @elevators {
    not ids.is_empty() and every id in ids { has_segment(@segments, elevator, id) }
  }

  // `ways_into` has both directions of each segment, and nothing else.
  claim every index, segment in @segments {
    segment.from < @places.size
      and segment.to < @places.size
      and @ways_into[segment.to].has(Direction {
        segment: index,
        from: segment.from,
        to: segment.to,
      })
      and @ways_into[segment.from].has(Direction {
        segment: index,
        from: segment.to,
        to: segment.from,
      })
  }
  claim every place, ways in @ways_into {
    every way in ways { way.to == place and promises.is_on_map(@segments, way) }
  }

  claim @segment_line_sizes.size == @segments.size
  claim every index, segment in @segments {
    (low, high) = (min(segment.from, segment.to), max(segment.from, segment.to))
    segment_lines.line_between(segment, low, @places[low], @places[high]) returns _
      and segment_lines.line_between(segment, high, @places[high], @places[low]) returns _
      and @segment_line_sizes[index].ascending
        == segment_lines.line_between(segment, low, @places[low], @places[high]).size
      and @segment_line_sizes[index].descending
        == segment_lines.line_between(segment, high, @places[high], @places[low]).size
  }

  claim @street_lines.size == @segments.size
  claim every index, segment in @segments {
    (low, high) = (min(segment.from, segment.to), max(segment.from, segment.to))
    street_lines.measure(segment, low, @places[low], @places[high]) returns _
      and street_lines.measure(segment, high, @places[high], @places[low]) returns _
      and @street_lines[index].ascending
        == street_lines.measure(segment, low, @places[low], @places[high])
      and @street_lines[index].descending
        == street_lines.measure(segment, high, @places[high], @places[low])
  }

  claim @exits.size == @places.size
  claim every place, exits in @exits {
    every heading: Heading {
      is_count(@places, @segments, place, heading, exits[Int(heading)])
    }
  }

pub spec fn has_segment(segments: [Segment], elevator: Str, id: Str) -> Bool {
  any segment in segments { segment.id == id and segment.elevator == elevator }
}

pub fn Town.new() -> Town { Town {} }

pub fn Town.find_place(self, id: Str) -> Size? {
  claim if result is some(index) { index < @places.size and @places[index].id == id }
  claim every index, place in @places {
    if place.id == id { result == index }
  }

  @place_indexes.get(id)
}

pub fn Town.has_elevator(self, id: Str) -> Bool {
  claim result == @segments.any(segment => segment.elevator == id)

  @elevators.has(id)
}

pub fn Town.add_place(edit self, take place: Place) {
  require @find_place(place.id) is none

  @place_indexes[place.id] = @places.size
  @places.push(place)
  @ways_into.push([])
  @exits.push([Exits.zero; 9])
}

pub fn Town.add_segment(edit self, take segment: Segment) {
  require segment.from < @places.size, segment.to < @places.size

  (from, to) = (segment.from, segment.to)
  @ways_into[to].push(Direction { segment: @segments.size, from, to })
  @ways_into[from].push(Direction { segment: @segments.size, from: to, to: from })
  if segment.elevator is some(elevator) { @elevators.get_or_insert(elevator, []).push(segment.id) }

  (low, high) = (min(from, to), max(from, to))
  @segment_line_sizes.push(BothWays {
    ascending: segment_lines.line_between(segment, low, @places[low], @places[high]).size,
    descending: segment_lines.line_between(segment, high, @places[high], @places[low]).size,
  })

  ascending = street_lines.measure(segment, low, @places[low], @places[high])
  descending = street_lines.measure(segment, high, @places[high], @places[low])
  @street_lines.push(BothWays { ascending, descending })
  @exits[low][Int(ascending.heading)] = @exits[low][Int(ascending.heading)].and_another()
  @exits[high][Int(descending.heading)] = @exits[high][Int(descending.heading)].and_another()
  prove every place, exits in @exits {
    every heading: Heading {
      is_count(@places, @segments + [segment], place, heading, exits[Int(heading)])
    }
  } by {
    counts_another(@places, @segments, segment, place, heading, (old @exits)[place][Int(heading)])
  }

  @segments.push(segment)
}

// A search asks this millions of times, which is too often to write the line.
pub fn Town.segment_line_size(self, direction: Direction) -> Size {
  proved require promises.is_on_map(@segments, direction)
  claim result == segment_lines.size_alone(self, direction)

  @segment_line_sizes[direction.segment].along(direction)
}

pub fn Town.street_line(self, direction: Direction) -> street_lines.Line {
  proved require promises.is_on_map(@segments, direction)
  claim result.heading == promises.heading_of(@places, direction)
  claim result.size == street_lines.size_alone(self, direction)
  claim result.saving_if_no_fork
    == if street_lines.begins_line(self, direction) {
      0
    } else {
      street_lines.overlap(self, direction)
    }

  line = @street_lines[direction.segment].along(direction)
  prove line == street_lines.measure(
    @segments[direction.segment],
    direction.from,
    @places[direction.from],
    @places[direction.to],
  )
  line
}

// The bytes that are saved if `next` joins the line before it, or 0 if it could join none.
pub fn Town.most_saving(self, next: Direction) -> Size {
  proved require promises.is_on_map(@segments, next)
  claim result == street_lines.most_saving(self, next)

  line = @street_line(next)
  proof counts_forks(@places, @segments, next, @exits[next.from][Int(line.heading)])
  if @exits[next.from][Int(line.heading)] is :one { line.saving_if_no_fork } else { 0 }
}

// Whether a guide puts `next` on the same line as `way`.
pub fn Town.joins(self, way: Direction, next: Direction) -> Bool {
  proved require promises.is_on_map(@segments, way), promises.is_on_map(@segments, next)
  claim result == promises.joins(self, way, next)

  way.to == next.from
    and @street_line(way).heading == @street_line(next).heading
    and @most_saving(next) > 0
    and @segments[way.segment].kind is not :elevator
    and @segments[way.segment].name == @segments[next.segment].name
}

pub fn Town.length_of(self, route: [Direction]) -> Meters {
  claim result.units == promises.distance(self, route)

  route.sum(direction => @segments[direction.segment].length)
}
