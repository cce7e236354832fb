// Which segments a traveler may use. promises.stet states the same rule for the proofs.
import ./promises
import ./town { Cobbles, Direction, Incline, Millimeters, Town }

// A segment that exactly meets a limit is within it.
pub data Limits {
  up: Incline,
  down: Incline,
  width: Millimeters,  // the narrowest passage
  cobbles: Cobbles,    // the roughest paving
}

pub data Access { limits: Limits, closed_elevators: Set<Text> }

fn is_within(incline: Incline, limit: Incline) -> Bool {
  incline.slope <= limit.slope and incline.curb <= limit.curb
}

pub fn Access.allows(self, town: Town, direction: Direction) -> Bool {
  proved require promises.is_on_map(town.segments, direction)
  claim result == promises.is_passable(town, self, direction)

  segment = town.segments[direction.segment]
  if segment.kind is :stairs { return false }
  if segment.elevator is some(elevator) and @closed_elevators.has(elevator) { return false }

  (up, down) = segment.inclines_from(direction.from)
  is_within(up, @limits.up)
    and is_within(down, @limits.down)
    and segment.width >= @limits.width
    and segment.cobbles.roughness <= @limits.cobbles.roughness
}
