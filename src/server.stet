// Answers each datagram with at most one datagram.
import cores
import keys
import net
import tasks
import server/saved_state
import ./budgets { Budget }
import ./elevators { database, Mark }
import ./ids { Id }
import ./operators { SignedMark }
import ./receipts
import ./requests { Envelope, RouteRequest, Tag }
import ./routes
import ./town { Town }
import ./turns

const min_request_size = routes.min_packet_size
const max_request_size = 2048

// With its headers, this fits in the 1,280 bytes that any IPv6 network carries in one piece.
const max_reply_size = 1200

pub data Server { socket: net.Socket, town: Town, operator_key: keys.Key, data_folder: Path }

data Datagram { sender: net.Peer, bytes: List<u8> }

fn Datagram.reply_room(self) -> Size { min(@bytes.size, max_reply_size) }

spec fn has_room_for(datagram: Datagram, tag: Tag, response: [u8]) -> Bool {
  tag.size + 1 + response.size <= datagram.reply_room()
}

// Returns when it's canceled, or when the socket fails.
pub fn Server.serve(self) {
  tasks.workers<Datagram>(
    max_tasks: 2 * turns.max_searches,  // Searches can't take the tasks that marks need.
    limits: tasks.request_limits,
    () => @receive(),
    datagram => @answer(datagram),
  )
}

fn Server.receive(self) -> tasks.Next<Datagram> {
  var bytes = List<u8>()
  match Udp.receive(@socket, edit bytes, max_request_size) {
    :ok(_, sender) => :ok(Datagram { sender, bytes })
    :refused | :timed_out => :not_yet
    :closed | :canceled | :malformed => :done
  }
}

fn Server.answer(self, datagram: Datagram) {
  // A sender's address can be forged, so nobody is sent more bytes than came in their name.
  claim before Udp.reply(_, _, bytes) { bytes.size <= datagram.bytes.size and bytes.size <= 1200 }
  claim Udp.reply.calls.size <= 1

  // A padded request is answered. What's sent is its own response, to its sender and under its tag.
  claim if requests.open(datagram.bytes) is not none and datagram.bytes.size >= 256 {
    Udp.reply called
  }

  claim before Udp.reply(_, to, bytes) {
    identical(to, datagram.sender)
      and requests.open(datagram.bytes) is some(opened)
      and last Server.respond(self, opened, datagram) returned response
      and bytes == "{opened.tag} {response}"
  }

  envelope = requests.open(datagram.bytes) else return
  reply = "{envelope.tag} {@respond(envelope, datagram)}"

  // If the reply is lost, the sender asks again.
  if reply.size <= datagram.reply_room() { _ = Udp.reply(@socket, datagram.sender, reply) }
}

// Returns the reply, without its tag.
fn Server.respond(self, envelope: Envelope, datagram: Datagram) -> Text {
  claim if datagram.bytes.size >= 256 { has_room_for(datagram, envelope.tag, result) }
  claim if datagram.bytes.size >= 256 and requests.parse(envelope) returns :route(asked) {
    last Server.find_route(self, asked, envelope.tag, datagram) returned found
      and result == (found else "RETRY\n")
  }

  // A mark is submitted as it was sent, with the elevator's segments on this map, and is only
  // confirmed once it has been recorded and the receipt has then been brought up to date.
  claim before operators.submit(_, signed, segments) {
    requests.parse(envelope) returns :mark(sent)
      and sent == signed
      and @town.elevators.get(signed.request.elevator) == segments
  }

  claim if requests.parse(envelope) returns :mark(_) and result.starts_with("MARKED") {
    operators.submit returned :recorded
      and after operators.submit returned _ { receipts.update(@data_folder) returned _ }
  }

  if datagram.bytes.size < min_request_size { return "PAD {min_request_size}\n" }
  request = requests.parse(envelope) catch e { return "BAD {e.part}\n" }
  match request {
    :route(route) => @find_route(route, envelope.tag, datagram) else "RETRY\n"
    :status(elevator) => @report_status(elevator)
    :mark(signed) => @take_mark(signed)
  }
}

fn Server.report_status(self, elevator: Id) -> Text {
  if not @town.has_elevator(elevator) { return "UNKNOWN {elevator}\n" }
  state = database.state()
  stamp = state.stamp(elevator) else panic("the map's elevators were stamped at startup")
  "ELEVATOR {describe(elevator, state.latest_mark(elevator))} {stamp}\n"
}

fn Server.take_mark(self, signed: SignedMark) -> Text {
  elevator = signed.request.elevator
  segments = @town.elevators.get(elevator) else return "UNKNOWN {elevator}\n"
  match operators.submit(@operator_key, signed, segments) {
    :recorded => @confirm(elevator, signed.request.mark())
    :out_of_turn => "CONFLICT {describe(elevator, database.state().latest_mark(elevator))}\n"
    :denied => "DENIED\n"
    :unconfirmed => "RETRY\n"
  }
}

fn Server.confirm(self, elevator: Str, mark: Mark) -> Text {
  receipts.update(@data_folder) catch e {
    Log.line("couldn't confirm the mark of {elevator}: {e}")
    return "RETRY\n"
  }

  "MARKED {describe(elevator, mark)}\n"
}

// Returns none if the server is too busy.
fn Server.find_route(self, request: RouteRequest, tag: Tag, datagram: Datagram) -> Text? {
  claim if result is some(reply) { has_room_for(datagram, tag, reply) }

  // The reply was worked out for this request, and for the closures in a saved state. The state was
  // read again after the search, and the reply also avoids every elevator that was closed by then.
  claim if result is not none {
    after search returned some(_) { saved_state.Database.state called }
  }

  claim if result is some(reply) {
    any routes.answer(town, asked, avoided, size, tag_size, _) returned text {
      text == reply
        and identical(town, @town)
        and asked == request
        and size == datagram.reply_room()
        and tag_size == tag.size
        and elevators.were_closed(avoided)
        and elevators.has_latest_closures(avoided)
    }
  }

  sender = datagram.sender.endpoint() else panic("a UDP sender has an address")
  turns.run(sender.address, budget => {
    elevators.avoiding_closures(
      closed => search(@town, request, closed, datagram.reply_room(), tag, budget)
    )
  })
}

// This runs on another thread, so that the server's own stays free for marks.
fn search(
  town: Town,
  request: RouteRequest,
  closed: Set<Text>,
  packet_size: Size,
  tag: Tag,
  budget: Budget,
) -> Text? {
  cores.compute(() => routes.answer(town, request, closed, packet_size, tag.size, budget))
}

fn describe(elevator: Str, mark: Mark) -> Text { "{elevator} {mark.condition.name} {mark.number}" }
