// The two ways to write directions, and how many bytes each of them takes.
part proofs/styles

import ./promises { are_on_map, bytes_to_rest, is_on_map, is_rest }
import ./street_lines
import ./town { Direction, Town }
import ./wording
import ./segment_lines

// ROUTE has a line for each segment, and GUIDE has one for each stretch of street.
pub type Style = by_segment | by_street

// How a reply's directions are written, and how many bytes they may take.
pub data Room { style: Style, bytes: Size }

// The size of a direction that has a line to itself.
pub spec fn line_size(town: Town, style: Style, direction: Direction) -> Int {
  claim result >= 0

  match style {
    :by_segment => segment_lines.size_alone(town, direction)
    :by_street => street_lines.size_alone(town, direction)
  }
}

// The bytes that are saved if `way` shares its line with the first of `onward`.
pub spec fn saving(town: Town, style: Style, way: Direction, onward: [Direction]) -> Int {
  claim result >= 0

  next = onward.first() else return 0
  if style is :by_street and promises.joins(town, way, next) {
    street_lines.overlap(town, next)
  } else {
    0
  }
}

// The part of the first line that stays, however the directions go on.
pub spec fn frame_size(town: Town, style: Style, directions: [Direction]) -> Int {
  first = directions.first() else return 0
  if style is :by_street { street_lines.frame_size(town, first) } else { 0 }
}

pub spec fn size_of(town: Town, style: Style, directions: [Direction]) -> Int {
  claim result >= frame_size(town, style, directions) >= 0
  claim if style is :by_segment { result == segment_lines.size_of(town, directions) }

  first = directions.first() else return 0
  line_size(town, style, first)
    - saving(town, style, first, directions[1..])
    + size_of(town, style, directions[1..])
}

spec fn is_joinable(town: Town, way: Direction) -> Bool {
  opaque

  any before: Direction {
    is_on_map(town.segments, before) and promises.joins(town, before, way)
  }
}

// The least that `way` adds to a leg of a trip from `start`. A guide's TO can't be known until its
// line ends, so it's counted with the direction that begins the next line.
pub spec fn least_size(town: Town, style: Style, start: Int, way: Direction) -> Int {
  opaque

  claim result >= 0

  if style is :by_segment { return segment_lines.size_alone(town, way) }
  if is_joinable(town, way) { return street_lines.piece_size(town, way) + 1 }

  is_first = way.from == start or is_rest(town, way.from)
  street_lines.size_alone(town, way)
    - street_lines.id_size(town, way.to)
    + if is_first { 0 } else { street_lines.id_size(town, way.from) }
}

pub spec fn text_of(town: Town, style: Style, directions: [Direction]) -> [u8] {
  match style {
    :by_segment => segment_lines.text_of(town, directions)
    :by_street => street_lines.text_of(town, directions)
  }
}

pub fn lines(town: Town, style: Style, directions: [Direction]) -> Text {
  proved require are_on_map(town, directions)
  claim result == text_of(town, style, directions)
  claim result.size == size_of(town, style, directions)

  match style {
    :by_segment => segment_lines.lines(town, directions)
    :by_street => street_lines.lines(town, directions)
  }
}

pub fn Style.line_size(self, town: Town, direction: Direction) -> Size {
  proved require is_on_map(town.segments, direction)
  claim result == line_size(town, self, direction)

  match self {
    :by_segment => town.segment_line_size(direction)
    :by_street => town.street_line(direction).size
  }
}

pub fn Style.least_size(self, town: Town, start: Size, way: Direction) -> Size {
  proved require is_on_map(town.segments, way)
  claim result == least_size(town, self, start, way)

  if self is :by_segment { return town.segment_line_size(way) }
  from = town.places[way.from]
  without_to = town.street_line(way).size - town.places[way.to].id.size
  if can_be_joined(town, way) { return without_to + from.id.size - town.most_saving(way) }

  if way.from == start or from.is_resting_place { without_to } else { without_to + from.id.size }
}

fn can_be_joined(town: Town, way: Direction) -> Bool {
  proved require is_on_map(town.segments, way)
  claim result == is_joinable(town, way)
  claim if result {
    street_lines.most_saving(town, way) == street_lines.overlap(town, way)
  }

  if town.most_saving(way) == 0 { return false }
  ways = town.ways_into[way.from]
  prove every before: Direction {
    if is_on_map(town.segments, before) and before.to == way.from { ways.has(before) }
  }

  ways.any(before => town.joins(before, way))
}
