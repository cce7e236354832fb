// A UDP server that gives wheelchair routes. README.md describes the protocol and the map.
import cli
import error
import net
import serving
import system
import tasks
import server/saved_state
import ./elevators { database }
import ./map_changes
import ./map_files
import ./operators
import ./receipts
import ./server { Server }
import ./startup

// Every datagram is sent by Server.answer, so its claims cover all that the server sends.
claim never uses Udp except [net.listen_udp, Udp.receive, server.Server.answer]

// A mark is saved only once it has been checked against the operators' key. A start saves none.
claim never uses saved_state.Database.change except [
  operators.save,
  elevators.take_up,
  receipts.require_from_now_on,
]

claim never uses saved_state.Database.write
claim never uses operators.save except [operators.submit]

claim before operators.submit(key, _, _, _, _, _) {
  any operators.read_key returned operator_key { identical(key, operator_key) }
}

// The map that's served has been checked against its sums.
claim before Server.serve(server) {
  any map_files.load returned town { identical(town, server.town) }
}

// The map that's served has been checked against the closures, and only `--gone` excused any.
claim before Server.serve(server) {
  any map_changes.check(town, gone) returned _ {
    identical(town, server.town)
      and any cli.read<Options>(_, _, _, _, _) returned options { gone == options.gone }
  }
}

// The store that's served has been checked against its receipt.
claim before Server.serve(server) { receipts.check(server.data_folder) returned _ }

data Options is cli.Cli {
  listen: net.Address,  // where phones and operators send their requests
  map: cli.File,        // the folder that holds places.csv, segments.csv and SHA256SUMS
  data: cli.File,       // the folder in which to save which elevators are closed
  first_start: Bool,    // begin a new store there, in which every elevator is open
  gone: List<Text>,     // a closed elevator that the map may lack or reassign, for this start
}

fn serve_until_stopped(server: Server) {
  was_told_to_stop = tasks.cancel_when(
    () => {
      server.serve()
      tasks.is_canceled()
    },
    () => { _ = Signal.wait_for_term() },
  )
  if not was_told_to_stop { fail error.other("the socket failed") }
}

fn main() {
  system.private_file_modes()
  options = cli.read<Options>("step-free")
  operator_key = operators.read_key()
  town = map_files.load(options.map.path())
  if options.first_start { map_changes.check_gone(town, options.gone, reassigned: []) }
  data_folder = options.data.path()
  startup.check_data_folder(data_folder, options.first_start)
  with saved_state.Store = database.open_in(data_folder) {
    receipts.check(data_folder)
    map_changes.check(town, options.gone)
    _serving = serving.begin()
    socket = net.listen_udp(options.listen.host, options.listen.port)

    // It's only now sure that this map will be served.
    receipts.require_from_now_on(data_folder)
    elevators.take_up(town.elevators)
    receipts.update(data_folder)
    server = Server { socket, town, operator_key, data_folder }
    Console.line("listening on {options.listen}")
    database.upkeep().run(() => serve_until_stopped(server))
  }
}
