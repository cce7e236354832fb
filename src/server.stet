// Answers each datagram with at most one datagram.
import net
import tasks
import ./elevators { database }
import ./requests { Envelope }
import ./town { Town }

const min_request_size = 256
const max_request_size = 2048

data Datagram { sender: net.Peer, bytes: List<u8> }

// Returns when it's canceled, or when the socket fails.
pub fn serve(socket: net.Socket, town: Town) {
  tasks.workers<Datagram>(
    limits: tasks.request_limits,
    () => receive(socket),
    datagram => answer(socket, town, datagram),
  )
}

fn receive(socket: net.Socket) -> tasks.Next<Datagram> {
  var bytes = List<u8>()
  match Udp.receive(socket, edit bytes, max_request_size) {
    :ok(_, sender) => :ok(Datagram { sender, bytes })
    :refused | :timed_out => :not_yet
    :closed | :canceled | :malformed => :done
  }
}

fn answer(socket: net.Socket, town: Town, datagram: Datagram) {
  // A sender's address can be forged, so nobody is sent more bytes than came in their name.
  claim before Udp.reply(_, _, bytes) { bytes.size <= datagram.bytes.size }
  claim Udp.reply.calls.size <= 1

  envelope = requests.open(datagram.bytes) else return
  reply = "{envelope.tag} {respond(town, envelope, datagram)}"

  // If the reply is lost, the sender asks again.
  if reply.size <= datagram.bytes.size { _ = Udp.reply(socket, datagram.sender, reply) }
}

// Returns the reply, without its tag.
fn respond(town: Town, envelope: Envelope, datagram: Datagram) -> Text {
  if datagram.bytes.size < min_request_size { return "PAD {min_request_size}\n" }
  request = requests.parse(envelope) catch e { return "BAD {e.part}\n" }
  match request {
    :status(elevator) => {
      if not town.has_elevator(elevator) { return "UNKNOWN {elevator}\n" }
      mark = database.state().latest_mark(elevator)
      "ELEVATOR {elevator} {mark.condition.name} {mark.number}\n"
    }
  }
}
