// Writes ROUTE's lines, one for each segment: `SEGMENT TO KIND HEADING METERS SLOPE NAME`.
import ./town { Direction, Place, Segment, Town }
import ./wording

// The size of a direction's line, which it never shares.
pub spec fn size_alone(town: Town, direction: Direction) -> Int {
  claim result >= 0

  segment = town.segments.get(direction.segment) else return 0
  from = town.places.get(direction.from) else return 0
  to = town.places.get(direction.to) else return 0
  line_between(segment, direction.from, from, to).size
}

pub spec fn size_of(town: Town, directions: [Direction]) -> Int {
  directions.sum(direction => size_alone(town, direction))
}

// Each direction's line, once and in order.
pub spec fn text_of(town: Town, directions: [Direction]) -> [u8] {
  directions.flat_map(direction => line(town, direction).bytes)
}

pub fn lines(town: Town, directions: [Direction]) -> Text {
  claim result == text_of(town, directions)
  claim result.size == size_of(town, directions)

  var text = ""
  for direction in directions { text.add(line(town, direction)) }

  text
}

pub fn line(town: Town, direction: Direction) -> Text {
  // The first two words are the segment to take, and the place that it leads to.
  claim result.starts_with("{town.segments[direction.segment].id} {town.places[direction.to].id} ")
  claim result.ends_with("\n")
  claim result.size == size_alone(town, direction)

  segment = town.segments[direction.segment]
  line_between(segment, direction.from, town.places[direction.from], town.places[direction.to])
}

// `start` is the index of `from`.
pub fn line_between(segment: Segment, start: Size, from: Place, to: Place) -> Text {
  (up, down) = segment.inclines_from(start)

  var text = "{segment.id} {to.id} {segment.kind.name} {wording.heading(from, to).word}"
  text.add(" {wording.meters(segment.length)} {wording.slopes(up.slope, down.slope)}")
  if not segment.name.is_empty() { text.add(" {segment.name}") }
  text + "\n"
}
