// Refuses a map that would undo a closure, by lacking a closed elevator or by reassigning one of
// its segments, unless `--gone` excuses that elevator.
import server/saved_state
import ./elevators { database, State }
import ./exits
import ./ids { Id }
import ./town { Segment, Town }

spec fn is_on_map(town: Town, elevator: Str) -> Bool {
  town.segments.any(segment => segment.elevator == elevator)
}

// A segment that an elevator's closure stands for, but that the map no longer gives to it.
data Reassigned { id: Id, elevator: Text }

fn has_one_of(reassigned: [Reassigned], elevator: Str) -> Bool {
  reassigned.any(segment => segment.elevator == elevator)
}

spec fn has_reassigned(segments: [Segment], state: State, elevator: Str) -> Bool {
  any segment in segments {
    state.closes(elevator, segment.id) and segment.elevator != elevator
  }
}

fn find_reassigned(town: Town, state: State) -> List<Reassigned> {
  claim every elevator: Text {
    has_one_of(result, elevator) == has_reassigned(town.segments, state, elevator)
  }

  by_segment = closed_elevators_by_segment(state)
  var reassigned = List<Reassigned>()
  for at, segment in town.segments {
    invariant every id: Text {
      has_one_of(reassigned, id) == has_reassigned(town.segments[..at], state, id)
    }

    closed = by_segment.get(segment.id) else continue
    for done, elevator in closed {
      invariant every id: Text {
        has_one_of(reassigned, id)
          == (has_reassigned(town.segments[..at], state, id)
            or (closed[..done].has(id) and segment.elevator != id))
      }

      if segment.elevator != elevator { reassigned.push(Reassigned { id: segment.id, elevator }) }
    }
  }

  reassigned
}

spec fn is_listed(by_segment: Map<Text, List<Text>>, segment: Text, elevator: Text) -> Bool {
  by_segment.get(segment) is some(closed) and closed.has(elevator)
}

// The ids of the closed elevators whose closures stand for each segment. After a start with
// `--gone`, there may be several.
fn closed_elevators_by_segment(state: State) -> Map<Text, List<Text>> {
  claim every segment: Text {
    every elevator: Text {
      is_listed(result, segment, elevator) == state.closes(elevator, segment)
    }
  }

  var by_segment = Map<Text, List<Text>>()
  closed = state.closed_elevators().keys()
  for at, elevator in closed {
    invariant every s: Text {
      every e: Text {
        is_listed(by_segment, s, e) == (closed[..at].has(e) and state.closes(e, s))
      }
    }

    segments = state.segments.get(elevator) else continue
    for done, segment in segments {
      invariant every s: Text {
        every e: Text {
          is_listed(by_segment, s, e)
            == ((closed[..at].has(e) and state.closes(e, s))
              or (e == elevator and any id in segments[..done] { id == s }))
        }
      }

      by_segment.get_or_insert(segment, []).push(elevator)
    }
  }

  by_segment
}

// `--gone` can't be left in a script, where it would excuse some later map.
fn check_gone(town: Town, gone: [Text], reassigned: [Reassigned]) {
  claim fails == gone.any(elevator => {
    is_on_map(town, elevator) and not has_one_of(reassigned, elevator)
  })

  for elevator in gone {
    if town.has_elevator(elevator) and not has_one_of(reassigned, elevator) {
      fail exits.wrong_setup("the map has elevator {elevator}. Leave out its --gone")
    }
  }
}

// Refuses just what `check` would in a new store, which has no closures, but before that's made.
// Otherwise a first start that's refused for its `--gone` would leave a store behind.
pub fn check_for_new_store(town: Town, gone: [Text]) { check_gone(town, gone, reassigned: []) }

// A closure can only keep travelers from the segments that the map gives to the same id.
pub fn check(town: Town, gone: [Text]) {
  claim last saved_state.Database<State>.state returned state
    and succeeds == every elevator: Text {
      if gone.has(elevator) {
        not is_on_map(town, elevator) or has_reassigned(town.segments, state, elevator)
      } else if state.latest_mark(elevator).condition is :closed {
        is_on_map(town, elevator) and not has_reassigned(town.segments, state, elevator)
      }
    }

  saved = database.state()
  reassigned = find_reassigned(town, saved)
  check_gone(town, gone, reassigned)

  closed = saved.closed_elevators().keys()
  missing = closed.filter(elevator => not town.has_elevator(elevator) and not gone.has(elevator))
  unexcused = reassigned.filter(segment => not gone.has(segment.elevator))
  if missing.is_empty() and unexcused.is_empty() { return }

  // Each has its own line, since the log would cut a long list short.
  for elevator in missing {
    Log.line("elevator {elevator} is closed, but isn't on the map")
  }

  for segment in unexcused {
    Log.line("elevator {segment.elevator} is closed, but its segment {segment.id} is reassigned")
  }

  fail exits.wrong_setup(
    "the map would undo a closure. Restore those ids, or give --gone ID if the change is real"
  )
}
