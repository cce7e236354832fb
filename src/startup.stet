// Refuses a start that could open a closed elevator without an operator's say-so.
import io
import server/config
import server/saved_state
import ./elevators { database }
import ./town { Town }

const refused_code = 2

// Opening a folder that has no store creates one, so this has to come first.
pub fn check_data_folder(folder: Path, is_first_start: Bool) {
  match (has_store(folder), is_first_start) {
    (false, false) => fail config.exit_error(
      refused_code,
      "{folder} has no store. Check --data, or give --first-start to begin with every elevator open",
    )
    (true, true) =>
      fail config.exit_error(refused_code, "{folder} already has a store. Leave out --first-start")
    else => {}
  }
}

// The library can't be asked this. It begins a new store if neither of its journals holds anything.
fn has_store(folder: Path) -> Bool {
  for journal in ["state.0", "state.1"] {
    if io.stat("{folder}/{journal}") is some(file) and file.size > 0 { return true }
  }

  false
}

spec fn is_on_map(town: Town, elevator: Str) -> Bool {
  town.segments.any(segment => segment.elevator == elevator)
}

pub fn check_gone(town: Town, gone: [Text]) {
  claim fails == gone.any(elevator => is_on_map(town, elevator))

  for elevator in gone {
    if town.has_elevator(elevator) {
      fail config.exit_error(refused_code, "the map has elevator {elevator}. Leave out its --gone")
    }
  }
}

// A closure can only keep travelers from an elevator that the map knows by the same id.
pub fn check_closures(town: Town, gone: [Text]) {
  claim last saved_state.Database<elevators.State>.state returned state
    and succeeds == every elevator: Text {
      if state.latest_mark(elevator).condition is :closed {
        is_on_map(town, elevator) or gone.has(elevator)
      }
    }

  closed = database.state().closed_elevators().keys()
  missing = closed.filter(elevator => not town.has_elevator(elevator) and not gone.has(elevator))
  if missing.is_empty() { return }

  // Each has its own line, since the log would cut a long list short.
  for elevator in missing {
    Log.line("elevator {elevator} is closed, but isn't on the map")
  }

  fail config.exit_error(
    refused_code,
    "the map lacks a closed elevator. Restore each one's id, or give --gone ID if it's really gone",
  )
}
