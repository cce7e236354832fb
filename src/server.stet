// Answers each datagram with at most one datagram.
import cores
import keys
import net
import tasks
import ./elevators { database, Mark }
import ./operators
import ./requests { Envelope, RouteRequest }
import ./routes
import ./town { Town }
import ./turns

const min_request_size = routes.min_packet_size
const max_request_size = 2048

// With its headers, this fits in the 1,280 bytes that any IPv6 network carries in one piece.
const max_reply_size = 1200

pub data Server { socket: net.Socket, town: Town, operator_key: keys.Key }

data Datagram { sender: net.Peer, bytes: List<u8> }

fn Datagram.reply_room(self) -> Size { min(@bytes.size, max_reply_size) }

// Returns when it's canceled, or when the socket fails.
pub fn Server.serve(self) {
  tasks.workers<Datagram>(
    max_tasks: 2 * turns.max_searches,  // Searches can't take the tasks that marks need.
    limits: tasks.request_limits,
    () => @receive(),
    datagram => @answer(datagram),
  )
}

fn Server.receive(self) -> tasks.Next<Datagram> {
  var bytes = List<u8>()
  match Udp.receive(@socket, edit bytes, max_request_size) {
    :ok(_, sender) => :ok(Datagram { sender, bytes })
    :refused | :timed_out => :not_yet
    :closed | :canceled | :malformed => :done
  }
}

fn Server.answer(self, datagram: Datagram) {
  // A sender's address can be forged, so nobody is sent more bytes than came in their name.
  claim before Udp.reply(_, _, bytes) { bytes.size <= datagram.bytes.size and bytes.size <= 1200 }
  claim Udp.reply.calls.size <= 1

  envelope = requests.open(datagram.bytes) else return
  reply = "{envelope.tag} {@respond(envelope, datagram)}"

  // If the reply is lost, the sender asks again.
  if reply.size <= datagram.reply_room() { _ = Udp.reply(@socket, datagram.sender, reply) }
}

// Returns the reply, without its tag.
fn Server.respond(self, envelope: Envelope, datagram: Datagram) -> Text {
  if datagram.bytes.size < min_request_size { return "PAD {min_request_size}\n" }
  request = requests.parse(envelope) catch e { return "BAD {e.part}\n" }
  match request {
    :route(route) => @find_route(route, datagram) else "RETRY\n"
    :status(elevator) | :mark(elevator, _, _) if not @town.has_elevator(elevator) =>
      "UNKNOWN {elevator}\n"
    :status(elevator) => "ELEVATOR {describe(elevator, database.state().latest_mark(elevator))}\n"
    :mark(elevator, mark, signature) => match operators.submit(
      @operator_key, elevator, mark, signature,
    ) {
      :recorded => "MARKED {describe(elevator, mark)}\n"
      :out_of_turn => "CONFLICT {describe(elevator, database.state().latest_mark(elevator))}\n"
      :denied => "DENIED\n"
      :unconfirmed => "RETRY\n"
    }
  }
}

// Searches on another thread, so that this one stays free for marks.
fn Server.find_route(self, request: RouteRequest, datagram: Datagram) -> Text? {
  sender = datagram.sender.endpoint() else panic("a UDP sender has an address")
  town = @town
  packet_size = datagram.reply_room()
  turns.run(sender.address, () => {
    elevators.avoiding_closures(closed => {
      cores.compute(() => routes.answer(town, request, closed, packet_size))
    })
  })
}

fn describe(elevator: Str, mark: Mark) -> Text { "{elevator} {mark.condition.name} {mark.number}" }
