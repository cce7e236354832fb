// Writes GUIDE's lines, one for each stretch of street: `SEGMENT TO HEADING PIECES NAME`.
part proofs/street_lines

import ./promises { are_on_map, heading_of, is_on_map, is_only_way, is_rest, joins }
import ./styles { size_of }
import ./town { Direction, Heading, Place, Segment, Town }
import ./wording

pub spec fn piece_size(town: Town, direction: Direction) -> Int {
  claim result >= 0

  segment = town.segments.get(direction.segment) else return 0
  piece(segment, direction.from).size
}

// The size of a line that begins with this direction, without its TO and its pieces.
pub spec fn frame_size(town: Town, first: Direction) -> Int {
  claim result >= 0

  segment = town.segments.get(first.segment) else return 0
  name_size = if segment.name.is_empty() { 0 } else { 1 + segment.name.size }
  segment.id.size + heading_of(town.places, first).word.size + name_size + 4
}

pub spec fn id_size(town: Town, place: Int) -> Int { town.places.get(place)?.id.size else 0 }

// The size of a direction that has a line to itself.
pub spec fn size_alone(town: Town, direction: Direction) -> Int {
  frame_size(town, direction) + id_size(town, direction.to) + piece_size(town, direction)
}

// When `next` joins the line before it, a comma replaces its own frame and that line's TO.
pub spec fn overlap(town: Town, next: Direction) -> Int {
  frame_size(town, next) + id_size(town, next.from) - 1
}

// The direction couldn't join the line before it, even without a fork.
pub spec fn begins_line(town: Town, next: Direction) -> Bool {
  segment = town.segments.get(next.segment) else return true
  heading_of(town.places, next) is :vertical
    or segment.kind is :elevator
    or is_rest(town, next.from)
}

// The bytes that are saved if `next` joins the line before it, or 0 if it could join none.
pub spec fn most_saving(town: Town, next: Direction) -> Int {
  claim result >= 0

  if begins_line(town, next) or not is_only_way(town.places, town.segments, next) { return 0 }
  overlap(town, next)
}

// How many of the directions go on the first line.
pub spec fn stretch_size(town: Town, directions: [Direction]) -> Int {
  claim min(1, directions.size) <= result <= directions.size
  claim every i in 1..result { joins(town, directions[i - 1], directions[i]) }
  claim if result < directions.size { not joins(town, directions[result - 1], directions[result]) }

  if directions.size < 2 { return directions.size }
  1
    + if joins(town, directions[0], directions[1]) {
      stretch_size(town, directions[1..])
    } else {
      0
    }
}

spec fn piece_for(town: Town, direction: Direction) -> [u8] {
  segment = town.segments.get(direction.segment) else return []
  piece(segment, direction.from).bytes
}

spec fn later_pieces(town: Town, directions: [Direction]) -> [u8] {
  directions.flat_map(direction => [','] + piece_for(town, direction))
}

spec fn line_for(town: Town, stretch: [Direction]) -> [u8] {
  first = stretch.first() else return []
  segment = town.segments.get(first.segment) else return []
  end = town.places.get(stretch[stretch.size - 1].to) else return []
  "{segment.id} {end.id} {heading_of(town.places, first).word} "
    + piece_for(town, first)
    + later_pieces(town, stretch[1..])
    + if segment.name.is_empty() { "\n" } else { " {segment.name}\n" }
}

// Each stretch's line, once and in order.
pub spec fn text_of(town: Town, directions: [Direction]) -> [u8] {
  decreases directions.size

  if directions.is_empty() { return [] }
  count = stretch_size(town, directions)
  line_for(town, directions[..count]) + text_of(town, directions[count..])
}

// A traveler who takes a line's first segment, and keeps to its heading, has just one way on at
// each place until its TO. That way is the line's next piece.
pub proof fn has_one_way_on(town: Town, directions: [Direction]) {
  require are_on_map(town, directions)
  claim every i in 1..stretch_size(town, directions) {
    every way: Direction {
      is_straight_on = is_on_map(town.segments, way)
        and way.from == directions[i - 1].to
        and heading_of(town.places, way) == heading_of(town.places, directions[0])
      is_straight_on == (way == directions[i])
    }
  }

  prove every i in 0..stretch_size(town, directions) {
    heading_of(town.places, directions[i]) == heading_of(town.places, directions[0])
  }
}

// What a search has to know of a direction that has a line to itself. It's measured without the
// rest of the map, so it takes `Town.most_saving` to allow for a fork.
pub data Line { heading: Heading, size: u16, saving_if_no_fork: u16 }

// `start` is the index of `from`.
pub fn measure(segment: Segment, start: Size, from: Place, to: Place) -> Line {
  claim wording.heading_if_finite(from, to) == result.heading

  heading = wording.heading(from, to)
  name_size = if segment.name.is_empty() { 0 } else { 1 + segment.name.size }
  frame = segment.id.size + heading.word.size + name_size + 4
  is_apart = heading is :vertical or segment.kind is :elevator or from.is_resting_place
  Line {
    heading,
    size: u16(frame + to.id.size + piece(segment, start).size),
    saving_if_no_fork: if is_apart { 0 } else { u16(frame + from.id.size - 1) },
  }
}

pub fn lines(town: Town, directions: [Direction]) -> Text {
  proved require are_on_map(town, directions)
  claim result == text_of(town, directions)
  claim result.size == size_of(town, :by_street, directions)

  var text = "", remaining = directions
  while not remaining.is_empty() {
    invariant text + text_of(town, remaining) == text_of(town, directions)
    invariant text.size + size_of(town, :by_street, remaining)
      == size_of(town, :by_street, directions)

    count = first_stretch_size(town, remaining)
    proof styles.sizes_add_up(town, :by_street, remaining, count)
    proof line_has_its_size(town, remaining, count)
    text.add(line(town, remaining[..count]))
    remaining = remaining[count..]
  }

  text
}

fn first_stretch_size(town: Town, directions: [Direction]) -> Size {
  proved require are_on_map(town, directions)
  proved require directions.size > 0
  claim result == stretch_size(town, directions)

  for at in 1..directions.size {
    if not town.joins(directions[at - 1], directions[at]) { return at }
  }

  directions.size
}

fn line(town: Town, stretch: [Direction]) -> Text {
  proved require stretch.size > 0 and are_on_map(town, stretch)
  claim result == line_for(town, stretch)

  (first, last) = (stretch[0], stretch[stretch.size - 1])
  segment = town.segments[first.segment]
  var text = "{segment.id} {town.places[last.to].id} {town.street_line(first).heading.word} "
  text.add(piece(segment, first.from))
  spec start = text
  later = stretch[1..]
  for at, direction in later {
    invariant text == start + later_pieces(town, later[..at])

    text.add(",{piece(town.segments[direction.segment], direction.from)}")
  }

  if not segment.name.is_empty() { text.add(" {segment.name}") }
  text + "\n"
}

// A kind's letter is its initial. Stairs would pass for a sidewalk, but no route has any.
fn piece(segment: Segment, start: Size) -> Text {
  (up, down) = segment.inclines_from(start)

  var text = "{segment.kind.name.first_bytes(1)}{wording.meters(segment.length)}"
  if up.slope > 0 or down.slope > 0 { text.add(wording.slopes(up.slope, down.slope)) }
  text
}
