// Writes each stretch of street as a line: `SEGMENT TO HEADING PIECES NAME`.
import ./promises { are_on_map }
import ./town { Direction, Heading, Place, Segment, Town }
import ./wording

pub spec fn piece_size(town: Town, direction: Direction) -> Int {
  claim result >= 0

  segment = town.segments.get(direction.segment) else return 0
  piece(segment, direction.from).size
}

// The size of a line that begins with this direction, without its TO and its pieces.
spec fn frame_size(town: Town, first: Direction) -> Int {
  claim result >= 0

  segment = town.segments.get(first.segment) else return 0
  name_size = if segment.name.is_empty() { 0 } else { 1 + segment.name.size }
  segment.id.size + promises.heading_of(town.places, first).word.size + name_size + 4
}

pub spec fn id_size(town: Town, place: Int) -> Int { town.places.get(place)?.id.size else 0 }

// The size of a direction that has a line to itself.
pub spec fn line_size(town: Town, direction: Direction) -> Int {
  frame_size(town, direction) + id_size(town, direction.to) + piece_size(town, direction)
}

// When `next` joins the line before it, a comma replaces its own frame and that line's TO.
pub spec fn overlap(town: Town, next: Direction) -> Int {
  frame_size(town, next) + id_size(town, next.from) - 1
}

// How many of the directions go on the first line.
pub spec fn stretch_size(town: Town, directions: [Direction]) -> Int {
  claim min(1, directions.size) <= result <= directions.size

  if directions.size < 2 { return directions.size }
  1
    + if promises.joins(town, directions[0], directions[1]) {
      stretch_size(town, directions[1..])
    } else {
      0
    }
}

// Each stretch's line, once and in order.
pub spec fn text_of(town: Town, directions: [Direction]) -> [u8] {
  decreases directions.size

  if directions.is_empty() { return [] }
  count = stretch_size(town, directions)
  line(town, directions[..count]).bytes + text_of(town, directions[count..])
}

// What a search has to know of a direction that has a line to itself. `overlap` is 0 if it
// couldn't join the line before it, even without a fork.
pub data Line { heading: Heading, size: u16, overlap: u16 }

// `start` is the index of `from`.
pub fn measure(segment: Segment, start: Size, from: Place, to: Place) -> Line {
  heading = wording.heading(from, to)
  name_size = if segment.name.is_empty() { 0 } else { 1 + segment.name.size }
  frame = segment.id.size + heading.word.size + name_size + 4
  begins_line = heading is :vertical or segment.kind is :elevator or from.is_resting_place
  Line {
    heading,
    size: u16(frame + to.id.size + piece(segment, start).size),
    overlap: if begins_line { 0 } else { u16(frame + from.id.size - 1) },
  }
}

pub fn lines(town: Town, directions: [Direction]) -> Text {
  proved require are_on_map(town, directions)

  var text = "", remaining = directions
  while not remaining.is_empty() {
    count = first_stretch_size(town, remaining)
    text.add(line(town, remaining[..count]))
    remaining = remaining[count..]
  }

  text
}

fn first_stretch_size(town: Town, directions: [Direction]) -> Size {
  proved require are_on_map(town, directions)

  for at in 1..directions.size {
    if not town.joins(directions[at - 1], directions[at]) { return at }
  }

  directions.size
}

fn line(town: Town, stretch: [Direction]) -> Text {
  proved require stretch.size > 0 and are_on_map(town, stretch)

  (first, last) = (stretch[0], stretch[stretch.size - 1])
  segment = town.segments[first.segment]
  var text = "{segment.id} {town.places[last.to].id} {town.street_line(first).heading.word} "
  for at, direction in stretch {
    if at > 0 { text.add(",") }
    text.add(piece(town.segments[direction.segment], direction.from))
  }

  if not segment.name.is_empty() { text.add(" {segment.name}") }
  text + "\n"
}

// A kind's letter is its initial. Stairs would pass for a sidewalk, but no route has any.
fn piece(segment: Segment, start: Size) -> Text {
  (up, down) = segment.inclines_from(start)

  var text = "{segment.kind.name.first_bytes(1)}{wording.meters(segment.length)}"
  if up.slope > 0 or down.slope > 0 { text.add(wording.slopes(up.slope, down.slope)) }
  text
}
