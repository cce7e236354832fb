// Writes each stretch of street as a line: `SEGMENT TO HEADING PIECES NAME`.
import ./promises { are_on_map }
import ./town { Direction, Segment, Town }
import ./wording

pub fn lines(town: Town, directions: [Direction]) -> Text {
  proved require are_on_map(town, directions)

  var text = "", remaining = directions
  while not remaining.is_empty() {
    count = first_stretch_size(town, remaining)
    text.add(line(town, remaining[..count]))
    remaining = remaining[count..]
  }

  text
}

// How many of the directions go on the first line.
fn first_stretch_size(town: Town, directions: [Direction]) -> Size {
  proved require are_on_map(town, directions)

  for at in 1..directions.size {
    if not town.joins(directions[at - 1], directions[at]) { return at }
  }

  directions.size
}

fn line(town: Town, stretch: [Direction]) -> Text {
  proved require stretch.size > 0 and are_on_map(town, stretch)

  (first, last) = (stretch[0], stretch[stretch.size - 1])
  segment = town.segments[first.segment]
  var text = "{segment.id} {town.places[last.to].id} {town.heading(first).word} "
  for at, direction in stretch {
    if at > 0 { text.add(",") }
    text.add(piece(town.segments[direction.segment], direction.from))
  }

  if not segment.name.is_empty() { text.add(" {segment.name}") }
  text + "\n"
}

// A kind's letter is its initial. Stairs would pass for a sidewalk, but no route has any.
pub fn piece(segment: Segment, start: Size) -> Text {
  (up, down) = segment.inclines_from(start)

  var text = "{segment.kind.name.first_bytes(1)}{wording.meters(segment.length)}"
  if up.slope > 0 or down.slope > 0 { text.add(wording.slopes(up.slope, down.slope)) }
  text
}
