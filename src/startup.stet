// Refuses a start that could open a closed elevator without an operator's say-so.
import io
import server/saved_state
import ./elevators { database, State }
import ./exits
import ./ids { Id }
import ./receipts
import ./town { Segment, Town }

// Opening a folder that has no store creates one, so this has to come first.
pub fn check_data_folder(folder: Path, is_first_start: Bool) {
  match (has_store(folder), is_first_start) {
    (false, false) => fail exits.wrong_setup(
      "{folder} has no store. Check --data, or give --first-start to begin with every elevator open"
    )
    (true, true) => fail exits.wrong_setup("{folder} already has a store. Leave out --first-start")
    (false, true) => receipts.discard(folder)
    (true, false) => {}
  }
}

// The library can't be asked this. It begins a new store if neither journal has over one byte.
fn has_store(folder: Path) -> Bool {
  for journal in ["state.0", "state.1"] {
    if io.stat("{folder}/{journal}") is some(file) and file.size > 1 { return true }
  }

  false
}

spec fn is_on_map(town: Town, elevator: Str) -> Bool {
  town.segments.any(segment => segment.elevator == elevator)
}

// A segment that an elevator's closure stands for, but that the map no longer gives to it.
pub data Stray { elevator: Text, segment: Id }

fn has_one_of(strays: [Stray], elevator: Str) -> Bool {
  strays.any(stray => stray.elevator == elevator)
}

spec fn has_stray(segments: [Segment], state: State, elevator: Str) -> Bool {
  any segment in segments {
    state.closes(elevator, segment.id) and segment.elevator != elevator
  }
}

fn find_strays(town: Town, state: State) -> List<Stray> {
  claim every elevator: Text {
    has_one_of(result, elevator) == has_stray(town.segments, state, elevator)
  }

  closures = closures_by_segment(state)
  var strays = List<Stray>()
  for at, segment in town.segments {
    invariant every id: Text {
      has_one_of(strays, id) == has_stray(town.segments[..at], state, id)
    }

    closed = closures.get(segment.id) else continue
    for done, elevator in closed {
      invariant every id: Text {
        has_one_of(strays, id)
          == (has_stray(town.segments[..at], state, id)
            or (closed[..done].has(id) and segment.elevator != id))
      }

      if segment.elevator != elevator { strays.push(Stray { elevator, segment: segment.id }) }
    }
  }

  strays
}

spec fn is_listed(closures: Map<Text, List<Text>>, segment: Text, elevator: Text) -> Bool {
  closures.get(segment) is some(closed) and closed.has(elevator)
}

// After a start with `--gone`, several closures may stand for one segment.
fn closures_by_segment(state: State) -> Map<Text, List<Text>> {
  claim every segment: Text {
    every elevator: Text {
      is_listed(result, segment, elevator) == state.closes(elevator, segment)
    }
  }

  var closures = Map<Text, List<Text>>()
  closed = state.closed_elevators().keys()
  for at, elevator in closed {
    invariant every s: Text {
      every e: Text {
        is_listed(closures, s, e) == (closed[..at].has(e) and state.closes(e, s))
      }
    }

    segments = state.segments.get(elevator) else continue
    for done, segment in segments {
      invariant every s: Text {
        every e: Text {
          is_listed(closures, s, e)
            == ((closed[..at].has(e) and state.closes(e, s))
              or (e == elevator and any id in segments[..done] { id == s }))
        }
      }

      closures.get_or_insert(segment, []).push(elevator)
    }
  }

  closures
}

// `--gone` can't be left in a script, where it would excuse some later map.
pub fn check_gone(town: Town, gone: [Text], strays: [Stray]) {
  claim fails == gone.any(elevator => {
    is_on_map(town, elevator) and not has_one_of(strays, elevator)
  })

  for elevator in gone {
    if town.has_elevator(elevator) and not has_one_of(strays, elevator) {
      fail exits.wrong_setup("the map has elevator {elevator}. Leave out its --gone")
    }
  }
}

// A closure can only keep travelers from the segments that the map gives to the same id.
pub fn check_closures(town: Town, gone: [Text]) {
  claim last saved_state.Database<State>.state returned state
    and succeeds == every elevator: Text {
      if gone.has(elevator) {
        not is_on_map(town, elevator) or has_stray(town.segments, state, elevator)
      } else if state.latest_mark(elevator).condition is :closed {
        is_on_map(town, elevator) and not has_stray(town.segments, state, elevator)
      }
    }

  saved = database.state()
  strays = find_strays(town, saved)
  check_gone(town, gone, strays)

  closed = saved.closed_elevators().keys()
  missing = closed.filter(elevator => not town.has_elevator(elevator) and not gone.has(elevator))
  unexcused = strays.filter(stray => not gone.has(stray.elevator))
  if missing.is_empty() and unexcused.is_empty() { return }

  // Each has its own line, since the log would cut a long list short.
  for elevator in missing {
    Log.line("elevator {elevator} is closed, but isn't on the map")
  }

  for stray in unexcused {
    Log.line("elevator {stray.elevator} is closed, but its segment {stray.segment} is reassigned")
  }

  fail exits.wrong_setup(
    "the map would undo a closure. Restore those ids, or give --gone ID if the change is real"
  )
}
