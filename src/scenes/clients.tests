// Helpers for the scenes in this folder. These talk to the server, as phones and operators do.
import codec
import sha256
import server/scenarios { udp_connect_to, write_bytes }
import ./machine { operator_key }

// Sends one datagram, and returns the reply, which is empty if there wasn't one.
pub fn send(client: Str, datagram: [u8]) -> Text {
  udp_connect_to(client, 8090)
  write_bytes(client, datagram, 10s).bytes().utf8_lossy()
}

pub fn ask(request: Str, size: Size = 1200, client: Str = "phone") -> Text {
  send(client, request.pad_end(size))
}

// Operators

pub type Elevator = santa_justa | castelo

pub fn Elevator.id(self) -> Text { @name.replace("_", "-") }

pub fn signature(message: Str, key: Str = operator_key) -> Text {
  codec.hex(sha256.hmac(key, message).to_send())
}

// The request for a mark such as "castelo closed 1", under the tag "m".
pub fn signed(arguments: Str, key: Str = operator_key) -> Text {
  "m MARK {arguments} {signature("MARK {arguments}", key)}"
}

pub fn mark(arguments: Str, client: Str = "operator") -> Text {
  ask(signed(arguments), client: client)
}

// Returns the latest mark, as in "closed 1", and its stamp.
pub fn full_status(elevator: Str) -> (Text, Text) {
  reply = ask("a STATUS {elevator}")
  [_, _, _, condition, number, stamp] = reply.words().list() else panic("a status has six words")
  expect reply == "a ELEVATOR {elevator} {condition} {number} {stamp}\n"
  expect stamp.size == 16 and stamp.bytes.all(digit => "0123456789abcdef".has(digit))
  ("{condition} {number}", stamp)
}

pub fn status(elevator: Str) -> Text { full_status(elevator).0 }
pub fn stamp_of(elevator: Str) -> Text { full_status(elevator).1 }

// The best request to open an elevator that an operator can sign now.
pub fn opening(elevator: Str, number: Int) -> Text {
  signed("{elevator} open {number} {stamp_of(elevator)}")
}

// Travelers

pub const manual_chair = "slope_up=5 slope_down=8 curb_up=20 curb_down=50 width=800 cobbles=flat"
pub const power_chair = "slope_up=10 slope_down=10 curb_up=50 curb_down=50 width=900 cobbles=rough"

pub const santa_justa_line = "CLOSED santa-justa Elevador de Santa Justa\n"
pub const castelo_line = "CLOSED castelo Elevador Castelo\n"

pub fn first_line(trip: Str) -> Text {
  ask("a ROUTE {trip} {manual_chair}").trim_prefix("a ").cut('\n').0
}

// This chair can only get there by santa-justa.
pub fn trip_to_chiado() -> Text { first_line("rossio chiado") }

// Returns the reply that both verbs give, without its tag.
pub fn ask_both(trip: Str, chair: Str = manual_chair) -> Text {
  reply = ask("a ROUTE {trip} {chair}")
  expect ask("a GUIDE {trip} {chair}") == reply
  reply.trim_prefix("a ")
}
