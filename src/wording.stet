// Writes each direction as a line: `SEGMENT TO KIND HEADING METERS SLOPE NAME`.
import ./town { Direction, Heading, Meters, Place, Segment, Slope, Town }

pub spec fn line_size(town: Town, direction: Direction) -> Int {
  claim result >= 0

  segment = town.segments.get(direction.segment) else return 0
  from = town.places.get(direction.from) else return 0
  to = town.places.get(direction.to) else return 0
  line_between(segment, direction.from, from, to).size
}

pub spec fn size_of(town: Town, directions: [Direction]) -> Int {
  directions.sum(direction => line_size(town, direction))
}

// Each direction's line, once and in order.
pub spec fn text_of(town: Town, directions: [Direction]) -> [u8] {
  directions.flat_map(direction => line(town, direction).bytes)
}

pub fn lines(town: Town, directions: [Direction]) -> Text {
  claim result == text_of(town, directions)
  claim result.size == size_of(town, directions)

  var text = ""
  for direction in directions { text.add(line(town, direction)) }

  text
}

pub fn line(town: Town, direction: Direction) -> Text {
  // The first two words are the segment to take, and the place that it leads to.
  claim result.starts_with("{town.segments[direction.segment].id} {town.places[direction.to].id} ")
  claim result.ends_with("\n")
  claim result.size == line_size(town, direction)

  segment = town.segments[direction.segment]
  line_between(segment, direction.from, town.places[direction.from], town.places[direction.to])
}

// `start` is the index of `from`.
pub fn line_between(segment: Segment, start: Size, from: Place, to: Place) -> Text {
  (up, down) = segment.inclines_from(start)

  var text = "{segment.id} {to.id} {segment.kind.name} {heading(from, to).word}"
  text.add(" {meters(segment.length)} {slopes(up.slope, down.slope)}")
  if not segment.name.is_empty() { text.add(" {segment.name}") }
  text + "\n"
}

pub fn meters(length: Meters) -> Text {
  claim result.size <= 23

  text = length.text()
  prove text.size <= 23
  text.without_trailing_zeros()
}

fn percent(slope: Slope) -> Text { slope.text().without_trailing_zeros() }

pub fn slopes(up: Slope, down: Slope) -> Text {
  match (up > 0, down > 0) {
    (false, false) => "0"
    (true, false) => "+{percent(up)}"
    (false, true) => "-{percent(down)}"
    (true, true) => "+{percent(up)}/-{percent(down)}"
  }
}

pub fn heading(from: Place, to: Place) -> Heading {
  heading_if_finite(from, to) else panic("coordinates are finite")
}

// Over the length of a segment, the ground is as good as flat. Claims call this for any two places,
// so it mustn't panic.
pub fn heading_if_finite(from: Place, to: Place) -> Heading? {
  claim never panics

  north = (to.latitude - from.latitude).to_radians()
  east = (to.longitude - from.longitude).to_radians().sin() * from.latitude.to_radians().cos()
  if north == 0.0 and east == 0.0 { return :vertical }
  eighths = try (east.atan2(north).to_degrees() / 45.0).round().to_int()
  Heading.all[eighths.floor_mod(8)]
}
