// A UDP server that gives wheelchair routes. README.md describes the protocol and the map.
import cli
import error
import io
import net
import serving
import system
import tasks
import server/saved_state
import ./elevators { database }
import ./exits
import ./map_changes
import ./map_files
import ./operators
import ./receipts
import ./server { Server }
import ./town { Town }

// Every datagram is sent by Server.answer, so its claims cover all that the server sends.
claim never uses Udp except [net.listen_udp, Udp.receive, server.Server.answer]

// A mark is saved only once it has been checked against the operators' key. A start saves none.
claim never uses saved_state.Database.change except [
  operators.save,
  elevators.draw_stamps,
  elevators.fill_in_segments,
  receipts.require_from_now_on,
]

claim never uses saved_state.Database.write
claim never uses operators.save except [operators.submit]

claim before operators.submit(key, _, _) {
  any operators.read_key returned operator_key { identical(key, operator_key) }
}

// The map that's served has been checked against its sums.
claim before Server.serve(server) {
  any map_files.load returned town { identical(town, server.town) }
}

// The map that's served has been checked against the closures, and only `--gone` excused any.
claim before Server.serve(server) {
  any map_changes.check(town, gone) returned _ {
    identical(town, server.town)
      and any cli.read<Options>(_, _, _, _, _) returned options { gone == options.gone }
  }
}

// The store that's served has been checked against its receipt.
claim before Server.serve(server) { receipts.check(server.data_folder) returned _ }

data Options is cli.Cli {
  listen: net.Address,  // where phones and operators send their requests
  map: cli.File,        // the folder that holds places.csv, segments.csv and SHA256SUMS
  data: cli.File,       // the folder in which to save which elevators are closed
  first_start: Bool,    // begin a new store there, in which every elevator is open
  gone: List<Text>,     // a closed elevator that the map may lack or reassign, for this start
}

// The whole start, in order. Each check comes as early as it can, so that a refusal leaves as
// little behind as it can. exits.stet has the codes.
fn main() {
  system.private_file_modes()
  options = cli.read<Options>("step-free")
  operator_key = operators.read_key()
  town = map_files.load(options.map.path())

  // Opening a folder that has no store creates one, so these come first.
  data_folder = options.data.path()
  if options.first_start {
    map_changes.check_for_new_store(town, options.gone)
    check_has_no_store(data_folder)
    receipts.discard(data_folder)
  } else {
    check_has_store(data_folder)
  }

  with saved_state.Store = database.open_in(data_folder) {
    // The marks have to be whole before a map can be judged by them.
    receipts.check(data_folder)
    map_changes.check(town, options.gone)
    _serving = serving.begin()
    socket = net.listen_udp(options.listen.host, options.listen.port)

    // It's only now sure that this map will be served, so only now may the store be changed for it.
    prepare_store(data_folder, town)
    server = Server { socket, town, operator_key, data_folder }
    Console.line("listening on {options.listen}")
    database.upkeep().run(() => serve_until_stopped(server))
  }
}

fn check_has_no_store(folder: Path) {
  if has_store(folder) {
    fail exits.wrong_setup("{folder} already has a store. Leave out --first-start")
  }
}

// The folder may be mistyped, unmounted or lost, and a new store would open every elevator.
fn check_has_store(folder: Path) {
  if not has_store(folder) {
    fail exits.wrong_setup(
      "{folder} has no store. Check --data, or give --first-start to begin with every elevator open"
    )
  }
}

// The library can't be asked this. It begins a new store if neither journal has over one byte.
fn has_store(folder: Path) -> Bool {
  for journal in ["state.0", "state.1"] {
    if io.stat("{folder}/{journal}") is some(file) and file.size > 1 { return true }
  }

  false
}

fn prepare_store(folder: Path, town: Town) {
  // This is first, since filling in segments raises the revision. A crash that left a revision and
  // no receipt would get every later start refused.
  receipts.require_from_now_on(folder)
  elevators.fill_in_segments(town.elevators)
  elevators.draw_stamps(town.elevators.keys())

  // This is last, so that it covers those changes, and any mark that a crash left unconfirmed.
  receipts.update(folder)
}

fn serve_until_stopped(server: Server) {
  was_told_to_stop = tasks.cancel_when(
    () => {
      server.serve()
      tasks.is_canceled()
    },
    () => { _ = Signal.wait_for_term() },
  )
  if not was_told_to_stop { fail error.other("the socket failed") }
}
