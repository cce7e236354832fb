// The sidewalk map. Places and segments are referred to by their indexes in the Town's lists.
import ./ids { Id }
import ./promises
import ./streets
import ./wording

pub type Percent = Decimal(2)
pub type Slope = Percent where it >= 0
pub type Millimeters = Int where it >= 0
pub type Meters = Decimal(2)

// No segment is free to travel, so each reply brings the traveler closer.
pub type Length = Meters where 0 < it <= 100_000

// A name ends a line of a reply, so it mustn't be able to begin another.
pub type Name = Text
  where it.size <= 100 and not it.chars.any(char => char.is_unsafe_to_print()),
    "must be at most 100 bytes, with no control characters"

pub type Kind = sidewalk | crossing | ramp | stairs | elevator

pub table Cobbles | word: Str | roughness: Int {
  absent          | "none"    | 0
  flat            | "flat"    | 1
  rough           | "rough"   | 2
}

pub fn Cobbles.from_word(word: Str) -> Cobbles? { Cobbles.all.first_where(it => it.word == word) }

pub data Place { id: Id, latitude: F64, longitude: F64, is_resting_place: Bool }

// The compass points come first, and go clockwise.
pub table Heading | word: Str {
  north           | "N"
  northeast       | "NE"
  east            | "E"
  southeast       | "SE"
  south           | "S"
  southwest       | "SW"
  west            | "W"
  northwest       | "NW"
  vertical        | "-"
}

// The steepest slope and the tallest curb, either going up or going down.
pub data Incline { slope: Slope, curb: Millimeters }

// A segment can be traveled either way. `up` and `down` are as met on the way from `from` to `to`.
pub data Segment {
  id: Id,
  from: Size,
  to: Size,
  kind: Kind,
  elevator: Id?,  // An elevator with more than two stops has several segments.
  length: Length,
  up: Incline,
  down: Incline,
  width: Millimeters,
  cobbles: Cobbles,
  name: Name,
} where from != to and (kind is :elevator) == (elevator is not none)

// What goes up and what goes down, for someone who sets out from this end of the segment.
pub fn Segment.inclines_from(self, end: Size) -> (Incline, Incline) {
  if end == @from { (@up, @down) } else { (@down, @up) }
}

// One segment, traveled one way.
pub data Direction { segment: Size, from: Size, to: Size }

pub fn Direction.reversed(self) -> Direction { Direction { ..self, from: @to, to: @from } }

// Numbers the map's directions, two for each segment.
pub fn Direction.index(self) -> Size {
  2 * @segment + if @from < @to { 0 } else { 1 }
}

// The sizes of a segment's line in a reply, on the way from `from` to `to` and on the way back.
data LineSizes { going: Size, returning: Size }

// What a search has to know of a direction's piece in a guide's line.
data Piece { heading: Heading, size: u8 }

data Pieces { going: Piece, returning: Piece }

// How many segments leave a place with some heading.
type Exits = zero | one | several

fn Exits.and_another(self) -> Exits {
  if self is :zero { :one } else { :several }
}

pub type Town {
  pub readonly places: List<Place> = [],
  pub readonly segments: List<Segment> = [],
  pub readonly ways_into: List<List<Direction>> = [],  // for each place
  line_sizes: List<LineSizes> = [],                    // for each segment
  pieces: List<Pieces> = [],                           // for each segment
  exits: List<[Exits; 9]> = [],                        // for each place and heading
  place_indexes: Map<Text, Size> = Map(),
  pub readonly elevators: Set<Text> = Set(),
}
  claim @ways_into.size == @places.size
  claim every id, index in @place_indexes { index < @places.size and @places[index].id == id }
  claim every index, place in @places { @place_indexes.get(place.id) == index }

  // Every elevator that a route could use is one that an operator can close, and there are no
  // others.
  claim every segment in @segments {
    if segment.elevator is some(elevator) { @elevators.has(elevator) }
  }
  claim every elevator in @elevators { @segments.any(segment => segment.elevator == elevator) }

  // `ways_into` has both directions of each segment, and nothing else.
  claim every index, segment in @segments {
    segment.from < @places.size
      and segment.to < @places.size
      and @ways_into[segment.to].has(Direction {
        segment: index,
        from: segment.from,
        to: segment.to,
      })
      and @ways_into[segment.from].has(Direction {
        segment: index,
        from: segment.to,
        to: segment.from,
      })
  }
  claim every place, ways in @ways_into {
    every way in ways { way.to == place and promises.is_on_map(@segments, way) }
  }

  claim @line_sizes.size == @segments.size
  claim every index, segment in @segments {
    (from, to) = (@places[segment.from], @places[segment.to])
    @line_sizes[index].going == wording.line_between(segment, segment.from, from, to).size
      and @line_sizes[index].returning == wording.line_between(segment, segment.to, to, from).size
  }

pub fn Town.new() -> Town { Town {} }

pub fn Town.find_place(self, id: Str) -> Size? {
  claim if result is some(index) { index < @places.size and @places[index].id == id }
  claim every index, place in @places {
    if place.id == id { result == index }
  }

  @place_indexes.get(id)
}

pub fn Town.has_elevator(self, id: Str) -> Bool {
  claim result == @segments.any(segment => segment.elevator == id)

  @elevators.has(id)
}

pub fn Town.add_place(edit self, take place: Place) {
  require @find_place(place.id) is none

  @place_indexes[place.id] = @places.size
  @places.push(place)
  @ways_into.push([])
  @exits.push([Exits.zero; 9])
}

pub fn Town.add_segment(edit self, take segment: Segment) {
  require segment.from < @places.size, segment.to < @places.size

  (from, to) = (segment.from, segment.to)
  @ways_into[to].push(Direction { segment: @segments.size, from, to })
  @ways_into[from].push(Direction { segment: @segments.size, from: to, to: from })
  if segment.elevator is some(elevator) { _ = @elevators.add(elevator) }
  @line_sizes.push(LineSizes {
    going: wording.line_between(segment, from, @places[from], @places[to]).size,
    returning: wording.line_between(segment, to, @places[to], @places[from]).size,
  })

  going = wording.heading(@places[from], @places[to])
  returning = wording.heading(@places[to], @places[from])
  @pieces.push(Pieces {
    going: Piece { heading: going, size: u8(streets.piece(segment, from).size) },
    returning: Piece { heading: returning, size: u8(streets.piece(segment, to).size) },
  })

  @exits[from][Int(going)] = @exits[from][Int(going)].and_another()
  @exits[to][Int(returning)] = @exits[to][Int(returning)].and_another()
  @segments.push(segment)
}

// A search asks this millions of times, which is too often to write the line.
pub fn Town.line_size(self, direction: Direction) -> Size {
  proved require promises.is_on_map(@segments, direction)
  claim result == wording.line_size(self, direction)

  sizes = @line_sizes[direction.segment]
  if direction.from == @segments[direction.segment].from { sizes.going } else { sizes.returning }
}

fn Town.piece(self, direction: Direction) -> Piece {
  proved require promises.is_on_map(@segments, direction)

  pieces = @pieces[direction.segment]
  if direction.from == @segments[direction.segment].from { pieces.going } else { pieces.returning }
}

pub fn Town.heading(self, direction: Direction) -> Heading {
  proved require promises.is_on_map(@segments, direction)

  @piece(direction).heading
}

fn Town.frame_size(self, first: Direction) -> Size {
  proved require promises.is_on_map(@segments, first)

  segment = @segments[first.segment]
  name_size = if segment.name.is_empty() { 0 } else { 1 + segment.name.size }
  segment.id.size + @heading(first).word.size + name_size + 4
}

pub fn Town.street_line_size(self, direction: Direction) -> Size {
  proved require promises.is_on_map(@segments, direction)
  claim result == streets.line_size(self, direction)

  @frame_size(direction) + @places[direction.to].id.size + @piece(direction).size
}

pub fn Town.overlap(self, next: Direction) -> Size {
  proved require promises.is_on_map(@segments, next)
  claim result == streets.overlap(self, next)

  @frame_size(next) + @places[next.from].id.size - 1
}

// The half of the rule for joining that doesn't depend on how the traveler got to `next`.
pub fn Town.may_continue_line(self, next: Direction) -> Bool {
  proved require promises.is_on_map(@segments, next)

  heading = @heading(next)
  heading is not :vertical
    and @exits[next.from][Int(heading)] is :one
    and @segments[next.segment].kind is not :elevator
    and not @places[next.from].is_resting_place
}

// Whether a guide puts `next` on the same line as `way`.
pub fn Town.joins(self, way: Direction, next: Direction) -> Bool {
  proved require promises.is_on_map(@segments, way), promises.is_on_map(@segments, next)
  claim result == promises.joins(self, way, next)

  way.to == next.from
    and @heading(way) == @heading(next)
    and @may_continue_line(next)
    and @segments[way.segment].kind is not :elevator
    and @segments[way.segment].name == @segments[next.segment].name
}

pub fn Town.length_of(self, route: [Direction]) -> Meters {
  claim result.units == promises.distance(self, route)

  route.sum(direction => @segments[direction.segment].length)
}
