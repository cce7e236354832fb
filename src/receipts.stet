// A journal that has lost its end looks like one that a crash interrupted. So a second file, the
// receipt, has the revision that the store had reached when a mark was last confirmed. It's only
// written after the store has synced, so no crash puts it ahead.
import codec
import io
import sha256
import server/rules
import server/saved_state
import server/slots
import ./elevators { database, State }
import ./exits

const disk_wait = 30s  // as long as the store waits for the disk

// The file has two slots, each in a disk block of its own. Overwriting the older one takes a
// quarter of the time that replacing the file does, and a power cut can only spoil that one.
const slot_size = 4096

type Receipt = missing | damaged | whole(revision: Size, older_slot: Size)

fn path_in(folder: Path) -> Path { "{folder}/receipt" }

fn slot_for(revision: Size) -> Text {
  "{revision} {codec.hex(sha256.sha256("{revision}"))}\n".pad_end(slot_size)
}

fn revision_in(slot: [u8]) -> Size? {
  revision = try Size.of(try slot.cut(' ').0.to_int())
  if slot == slot_for(revision) { revision } else { none }
}

fn read(folder: Path) -> Receipt {
  bytes = io.read(path_in(folder)) catch e {
    if e.reason is :missing { return :missing }
    fail e
  }

  if bytes.size != 2 * slot_size { return :damaged }
  match (revision_in(bytes[..slot_size]), revision_in(bytes[slot_size..])) {
    (some(first), some(second)) if first < second => :whole(second, older_slot: 0)
    (some(first), _) => :whole(first, older_slot: 1)
    (none, some(second)) => :whole(second, older_slot: 0)
    (none, none) => :damaged
  }
}

fn create(folder: Path, revision: Size) { io.save(path_in(folder), slot_for(revision).repeat(2)) }

// Refuses a store that may lack a confirmed mark.
pub fn check(folder: Path) {
  claim if succeeds {
    last saved_state.Database<State>.state returned state
      and last read(folder) returned receipt
      and match receipt {
        :whole(confirmed, _) => confirmed <= state.revision
        :missing => state.revision == 0
        :damaged => false
      }
  }

  revision = database.state().revision
  problem: LogLine = match read(folder) {
    :whole(confirmed, _) if confirmed <= revision => return
    :missing if revision == 0 => return  // It's new, or an earlier build's.
    :whole(_, _) => "has lost changes that were confirmed"
    :missing | :damaged => "has lost its receipt, so it may have lost marks too"
  }

  advice: LogLine = "move it away, give --first-start, and mark the closed elevators again"
  fail exits.damaged_store("{folder} {problem}. Restore the whole folder, or {advice}")
}

// Gives a new store, or an earlier build's, its receipt and then its first revision. From then on,
// it's refused without a receipt.
pub fn require_from_now_on(folder: Path) {
  if read(folder) is :whole(confirmed, _) and confirmed > 0 { return }
  create(folder, 0)
  database.change(rules.no_caller(), (state, _) => {
    claim every id: Text { state.is_unchanged(old state, id) }

    state.revise()
  })

  // This puts the revision at the head of the journal, where no cut can take it unnoticed.
  database.erase_removed_data()
}

// Returns once the receipt covers every change that the store has synced.
pub fn update(folder: Path) {
  // Writes take turns, or an older revision could land last.
  slots.run_when_free("receipt", () => 1, disk_wait, () => {
    revision = database.state().revision
    :whole(confirmed, older_slot) = read(folder) else return create(folder, revision)
    if confirmed >= revision { return }
    file = io.open_to_write(path_in(folder), create: false, durable: false)
    file.write_at(older_slot * slot_size, slot_for(revision))
    file.sync()
  }) else fail NoAnswer {}
}

// Removes a lost store's receipt, which a new store would be behind.
pub fn discard(folder: Path) {
  if read(folder) is not :missing { io.remove(path_in(folder)) }
}
