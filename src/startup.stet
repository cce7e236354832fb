// Refuses a start that could open a closed elevator without an operator's say-so.
import io
import ./exits
import ./receipts

// Opening a folder that has no store creates one, so this has to come first.
pub fn check_data_folder(folder: Path, is_first_start: Bool) {
  match (has_store(folder), is_first_start) {
    (false, false) => fail exits.wrong_setup(
      "{folder} has no store. Check --data, or give --first-start to begin with every elevator open"
    )
    (true, true) => fail exits.wrong_setup("{folder} already has a store. Leave out --first-start")
    (false, true) => receipts.discard(folder)
    (true, false) => {}
  }
}

// The library can't be asked this. It begins a new store if neither journal has over one byte.
fn has_store(folder: Path) -> Bool {
  for journal in ["state.0", "state.1"] {
    if io.stat("{folder}/{journal}") is some(file) and file.size > 1 { return true }
  }

  false
}
